// How a channel spells its readings, so that a cell can be kept as an integer and spelled the same
// way again.
import ./spelling { Spelling }

pub const max_digits = 18  // Any number of this many digits fits in an Int.
pub const powers_of_ten: List<Int> = List.filled_by(max_digits + 1, n => 10.pow(n))

pub const max_places = max_digits - 1
pub const max_time_places = 9

pub type Places = Int where 0 <= it <= max_places
pub type Step = Int where it >= 1

// A clock's column holds times. A fine clock's may have up to nine decimals, though its usual ones
// have no more than its places.
pub type Role = sensor | clock | fine_clock

// A reading of n stands for n * step / 10^places. Zeros at its end are dropped, down to min_places.
// So with a step of 125, 3 places and 1 at least, the readings 7 and 8 are 0.875 and 1.0.
//
// A clock's marker stands in for the time in a dropout, as 0 may (see strays.stet). It counts in
// the last place.
pub data Notation {
  places: Places = 0,
  min_places: Places = 0,
  step: Step = 1,
  spelling: Spelling = Spelling {},
  role: Role = :sensor,
  marker: Int? = none,
} where min_places <= places

// A cell such as -12.50, as its digits -1250 and 2 places.
pub data Number { digits: Int, places: Places }

// Accepts only the usual spelling, so not 007, +7, 7., .7 or -0.
pub inline fn parse(cell: [u8], mark: u8 = '.', most_digits: Int = max_digits) -> Number? {
  require most_digits <= max_digits + 1

  is_negative = cell.starts_with("-")
  text = cell[Int(is_negative)..]
  var total: u64 = 0, count = 0, point = text.size
  for at, byte in text {
    invariant 0 <= count <= max_digits + 1 and total < 10.pow(count)

    if byte.is_digit() and count < most_digits {
      total = total * 10 + u64(byte - '0')
      count += 1
    } else if byte == mark and point == text.size and at < text.size - 1 {
      point = at
    } else {
      return none
    }
  }

  digits = try Int.of(total)
  if point == 0 or (point > 1 and text[0] == '0') or (is_negative and digits == 0) { return none }
  Number {
    digits: if is_negative { -digits } else { digits },
    places: try Places.of(count - point),
  }
}

// Returns the reading that `write` would spell exactly as this cell, if there is one. Dates are
// left to `times`.
pub inline fn Notation.read(self, cell: [u8]) -> Int? {
  if @spelling.form.is_dated { return none }
  @reading_of(try parse(try @spelling.inside(cell), @spelling.mark()))
}

pub inline fn Notation.reading_of(self, number: Number) -> Int? {
  if not @spells(number.places, number.digits % 10 == 0) { return none }
  scaled = try number.digits.checked_mul(powers_of_ten[@places - number.places])
  if @step == 1 { return scaled }
  if scaled % @step == 0 { scaled / @step } else { none }
}

pub inline fn Notation.is_marker(self, cell: [u8]) -> Bool {
  @marker is not none
    and @spelling.inside(cell) is some(text)
    and parse(text, @spelling.mark(), max_digits + 1) is some(number)
    and Notation { ..self, step: 1 }.reading_of(number) == @marker
}

pub fn Notation.spells(self, places: Places, ends_with_zero: Bool) -> Bool {
  places == @min_places or (@min_places < places <= @places and not ends_with_zero)
}

// How a clock spells its times, as counts of the last place that they may have.
pub inline fn Notation.in_ticks(self) -> Notation {
  places = if @role is :fine_clock { max(@places, max_time_places) } else { @places }
  Notation { ..self, places, step: 1 }
}

// A step that's too large for an Int is one that no two times are apart.
pub inline fn Notation.ticks_per_step(self) -> Step {
  @step.checked_mul(powers_of_ten[@in_ticks().places - @places]) else Int.max_value()
}

pub data TooLarge {}

// Fails only for a reading that `read` never returns.
pub inline fn Notation.write(self, reading: Int, edit out: List<u8>) {
  scaled = reading.checked_mul(@step) else fail TooLarge {}
  if scaled == Int.min_value() { fail TooLarge {} }
  if @spelling.is_quoted { out.push('"') }
  if scaled < 0 { out.push('-') }
  unit = powers_of_ten[@places]
  out.extend_number(scaled.abs() / unit, 10)
  @write_decimals(scaled.abs() % unit, edit out)
  if @spelling.is_quoted { out.push('"') }
}

pub inline fn Notation.write_decimals(self, decimals: Int, edit out: List<u8>) {
  require 0 <= decimals < 10.pow(max_places)

  var fraction = decimals, places = @places
  while places >= @min_places + 4 and fraction % 10_000 == 0 {
    fraction /= 10_000
    places -= 4
  }

  while places > @min_places and fraction % 10 == 0 {
    fraction /= 10
    places -= 1
  }

  if places == 0 { return }

  // The leading 1 keeps the fraction's leading zeros, and then becomes the mark.
  point = out.size
  out.extend_number(powers_of_ten[places] + fraction, 10)
  out[point] = @spelling.mark()
}
