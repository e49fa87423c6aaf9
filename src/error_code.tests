test "tokens, worked by hand" {
  expect [0, -1, 1, -2].map(error => fold(i32(error))) == [0, 1, 2, 3]
  expect [15, 16, 23, 24, 32, (1 << 24) - 1, 1 << 24].map(number => token_of(u32(number)))
    == [15, 16, 16, 17, 18, 55, escape]
}

test "a price is the bits of the token's share, plus its extra bits" {
  code = Code.of([2048, 1024]) else panic("there's room for the escape")
  expect [0, 1, 2, escape].map(token => Int(code.price(u8(token))))
    == [1, 2, 34, 34].map(bits => bits * price_per_bit)
}

test "shares that can't code every error are refused" {
  expect Code.of([4096]) is none
  expect Code.of([4000, 96]) is none
  expect Code.of([5, 0, 5]) is none
  expect Code.of(List.filled(57, Share(1))) is none
}

test "a steady channel costs almost nothing" {
  var counts = [0; escape + 1]
  counts[0] = 10_000
  expect Code.fit(counts).price(0) == 0
}

test "any counts give a code that fills the slots" (drawn: [u32; escape + 1]) {
  var counts = [0; escape + 1]
  for token, count in drawn { counts[token] = count }
  expect Code.fit(counts).shares.sum(share => Int(share)) == slot_count
}

test "a token costs its share of the slots and its extra bits, to the nearest 1024th of a bit" {
  for share in 1..slot_count {
    code = Code.of([Share(u16(share))]) else panic("it fits")
    expect F64(code.price(0)) == (-1024.0 * (F64(share) / 4096.0).log2()).round()
    expect F64(code.price(1)) == (1024.0 * (32.0 - (F64(4096 - share) / 4096.0).log2())).round()
  }
}
