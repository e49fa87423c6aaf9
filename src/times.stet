// Times, which count from 1970. Unlike other readings, they need all of an Int, and may be off
// their column's step.
import time { Date }
import ./notation { Notation, Number, max_time_places }
import ./spelling { Spelling }

// Ticks count in a clock's last decimal place.
pub data Time { ticks: Int = 0 }

const last_year = 2200
const day_seconds = 24 * 60 * 60
const end_seconds = (Date { year: last_year, month: 12, day: 31 }.day_number() + 1) * day_seconds

// The last year's end in nanoseconds, which has 19 digits.
pub const end_ticks = end_seconds * 10.pow(max_time_places)

// Reads a cell that could be a time, whatever its column's places.
pub inline fn parse(cell: [u8], spelling: Spelling) -> Number? {
  number = try notation.parse(try spelling.inside(cell), spelling.mark(), notation.max_digits + 1)
  if 0 <= number.digits < end_ticks and number.places <= max_time_places { number } else { none }
}

// Returns the time that `write` would spell exactly as this cell, if there is one.
pub fn read(clock: Notation, cell: [u8]) -> Time? {
  ticks = try clock.in_ticks().reading_of(try parse(cell, clock.spelling))
  if ticks < end_ticks { Time { ticks } } else { none }
}

// Fails only for a time that `read` never returns.
pub inline fn write(clock: Notation, moment: Time, edit out: List<u8>) {
  clock.in_ticks().write(moment.ticks, edit out)
}
