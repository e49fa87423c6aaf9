import random
import ./switches { price_per_bit }

fn code_for(errors: [i32]) -> Code {
  var counts = [0; error_code.escape + 1]
  for error in errors { counts[error_code.token_of(error_code.fold(error))] += 1 }
  Code.fit(counts)
}

fn written(code: Code, errors: [i32]) -> List<u8> {
  var writer = Writer.new()
  for error in reverse errors { writer.put(code, error) }
  writer.finish()
}

fn expect_round_trip(code: Code, errors: [i32]) {
  stream = written(code, errors)
  var writer = Writer.new()
  writer.put_run(Pen.new(code), errors.map(error => error_code.fold(error)))
  expect writer.finish() == stream

  lookup = Lookup.new(code)
  var reader = Reader.new(stream)
  for error in errors { expect reader.next(lookup) == error }
  expect reader.is_finished()

  // Reading them as two runs gives the same.
  var runs = Reader.new(stream), read = List.filled(errors.size, i32(0))
  runs.read(lookup, edit read[..errors.size / 3])
  runs.read(lookup, edit read[errors.size / 3..])
  expect read == errors and runs.is_finished()
}

fn normal_errors(count: Size, spread: F64) -> List<i32> {
  var rng = random.new(1)
  List
    .filled_by(count, _ => (rng.normal() * spread).round().to_int_clamped(-1 << 30, 1 << 30))
    .map(error => i32(error))
}

test "small errors read back, by a steady code or a noisy one" {
  errors = normal_errors(5000, each(0.0, 0.17, 0.3, 3.0, 20.0))
  expect_round_trip(code_for(normal_errors(5000, each(0.0, 0.17, 3.0))), errors)
}

test "every slot leads to its token" (seed: Int) {
  var rng = random.new(seed)
  shares = List.filled_by(rng.below(57), _ => error_code.Share(u16(1 + rng.below(9))))
  code = Code.of(shares) else panic("they fit")
  lookup = Lookup.new(code)
  for token, start in code.starts {
    for slot in start..min(start + code.shares[token], start + 20) {
      expect Int(lookup.token_at(u64(slot))) == token
    }
  }
}

test "errors read back, even by a code that was fitted to others" (
  errors: List<i32>,
  others: List<i32>,
) {
  expect_round_trip(code_for(errors), errors)
  expect_round_trip(code_for(others), errors)
}

test "both ends of every token read back" {
  var errors = [i32.min_value(), i32.max_value()][..].map(error => error)
  for token in 1..error_code.escape {
    errors.extend([lowest(u8(token)) - 1, lowest(u8(token))].map(n => error_code.unfold(n)))
  }

  expect_round_trip(code_for(errors + errors + errors), errors)
}

test "a stream takes as many bits as its prices say, apart from its two states" {
  errors = normal_errors(20_000, each(0.0, 0.2, 3.0, 500.0, 1e8))
  code = code_for(errors)
  price = errors.sum(error => Int(code.price(error_code.token_of(error_code.fold(error)))))
  overhead = 8 * written(code, errors).size - price / price_per_bit

  // The states waste from 64 to 128 bits, and rounding the prices is worth up to 10 here.
  expect 54 <= overhead <= 138
}

test "a stream that's cut short is refused" {
  code = code_for([])
  stream = written(code, [7])
  expect Reader.new(stream[..15]) fails CutShort {}
  var reader = Reader.new(stream[..16])
  expect reader.next(Lookup.new(code)) fails CutShort {}

  errors = normal_errors(100, 2.0)
  longer = written(code_for(errors), errors)
  var runs = Reader.new(longer[..longer.size - 4]), read = List.filled(100, i32(0))
  expect runs.read(Lookup.new(code_for(errors)), edit read) fails CutShort {}
}

test "a stroke divides exactly, by every share" {
  for share in u64(1)..u64(slot_count) {
    stroke = Stroke.of(0, share)
    for near in [floor, share << 52, u64.max_value() - 1] {
      multiple = near / share * share
      for state in [near, multiple, multiple - 1] {
        expect (state + stroke.nudge).mul_high(stroke.inverse) >> Int(stroke.shift) == state / share
      }
    }
  }
}

test "the largest state is written as the plain version would" {
  code = Code.of([2048, 1]) else panic("they fit")
  var quick = Writer { state: u64.max_value(), other: u64.max_value(), words: [0, 0, 0, 0] }
  var plain = copy quick
  quick.put_run(Pen.new(code), [1, 0, 1])
  for error in [-1, 0, -1] { plain.put(code, i32(error)) }
  expect quick.finish() == plain.finish()
}
