fn expect_plain_division(number: u64, by: Int) {
  (quotient, is_multiple) = Divisor.of(by).divide(number)
  expect is_multiple == (number % u64(by) == 0)
  if is_multiple { expect quotient == number / u64(by) }
  if u32.of(number) is some(short) and by < 1 << 32 {
    expect Divisor.of(by).divide_u32(short).1 == is_multiple
    if is_multiple { expect u64(Divisor.of(by).divide_u32(short).0) == quotient }
  }
}

type Positive = Int where it > 0

test "it agrees with / and %, beside a multiple and anywhere else" (number: u64, by: Positive) {
  multiple = number / u64(by) * u64(by)
  for near in [number, multiple, multiple +% 1, multiple -% 1] { expect_plain_division(near, by) }
}

test "it agrees with / and % on small numbers" {
  for by in 1..130 {
    for number in 0..300 { expect_plain_division(u64(number), by) }
  }
}

test "it agrees with / and % on 32 bits" (number: u32, below: u32) {
  by = max(Int(below), 1)
  for near in [Int(number), Int(number) / by * by] { expect_plain_division(u64(near), by) }
}
