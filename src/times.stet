// Times, which count from 1970 or are dated. Unlike other readings, they need all of an Int, and
// may be off their column's step.
import time { Date, TimeOfDay }
import ./notation { Notation, Number, Step, TooLarge, max_time_places, powers_of_ten }
import ./spelling { Spelling, date_size, offset_size }

// Ticks count in a clock's last decimal place. A dated time's are those on its face, whatever its
// zone.
pub data Time { ticks: Int = 0, zone: Zone = 0 }

// It's 0 for Z or for no zone. Then come +00:00 to +23:59, and then -00:00 to -23:59.
pub type Zone = Int where 0 <= it <= max_zone

pub const max_zone = 2 * day_minutes

const first_year = 1970
const last_year = 2200
const day_minutes = 24 * 60
const day_seconds = 60 * day_minutes
const end_seconds = (Date { year: last_year, month: 12, day: 31 }.day_number() + 1) * day_seconds

// The last year's end in nanoseconds, which has 19 digits.
pub const end_ticks = end_seconds * 10.pow(max_time_places)

// Times that count from 1970 are at least this. In seconds, it's early in 1973.
pub const large_count = 100_000_000

pub inline fn distance(a: Int, b: Int) -> u64 { u64.wrap(max(a, b) -% min(a, b)) }

// Whether levels alone can't hold these counts, since they're too long, too far apart or off the
// step.
pub fn need_anchors(counts: [Int], step: Step) -> Bool {
  (some(lowest), some(highest)) = (counts.min(), counts.max()) else return false
  highest >= 10.pow(notation.max_digits)
    or distance(lowest, highest) / u64(step) >= 1 << 31
    or counts.any(count => count % step != 0)
}

// Reads a cell that could be a time, whatever its column's places. A date becomes seconds.
pub inline fn parse(cell: [u8], spelling: Spelling) -> (Number, Zone)? {
  text = try spelling.inside(cell)
  if spelling.form.is_dated { return parse_dated(text, spelling) }

  number = try notation.parse(text, spelling.mark(), notation.max_digits + 1)
  if 0 <= number.digits < end_ticks and number.places <= max_time_places {
    (number, 0)
  } else {
    none
  }
}

inline fn parse_dated(text: [u8], spelling: Spelling) -> (Number, Zone)? {
  (zone, zone_size) = if spelling.form.has_zone { try parse_zone(text) } else { (0, 0) }
  if text.size < date_size + zone_size { return none }
  seconds = try parse_seconds(text[..date_size], spelling.form.before_hour)
  rest = text[date_size..text.size - zone_size]
  if rest.is_empty() { return (Number { digits: seconds, places: 0 }, zone) }

  places = rest.size - 1
  if rest[0] != spelling.mark() or places < 1 or places > max_time_places { return none }
  (Number { digits: seconds * powers_of_ten[places] + try digits_of(rest[1..]), places }, zone)
}

inline fn parse_seconds(text: [u8], before_hour: u8) -> Int? {
  require text.size == date_size

  if text[4] != '-' or text[7] != '-' or text[10] != before_hour { return none }
  if text[13] != ':' or text[16] != ':' { return none }
  day = try Date.of(try digits_of(text[..4]), try digits_of(text[5..7]), try digits_of(text[8..10]))
  face = try TimeOfDay.of(
    try digits_of(text[11..13]),
    try digits_of(text[14..16]),
    try digits_of(text[17..]),
  )
  if day.year < first_year or day.year > last_year { return none }
  day.day_number() * day_seconds + (face.hour * 60 + face.minute) * 60 + face.second
}

// Reads the zone that a time ends with, and also returns its size.
inline fn parse_zone(text: [u8]) -> (Zone, Size)? {
  if text.ends_with("Z") { return (0, 1) }
  if text.size < offset_size { return none }
  offset = text[text.size - offset_size..]
  (hours, minutes) = (try digits_of(offset[1..3]), try digits_of(offset[4..]))
  if offset[0] is not ('+' | '-') or offset[3] != ':' or hours > 23 or minutes > 59 { return none }
  (1 + Int(offset[0] == '-') * day_minutes + hours * 60 + minutes, offset_size)
}

inline fn digits_of(text: [u8]) -> Int? {
  var number = 0
  for byte in text {
    if not byte.is_digit() { return none }
    number = number * 10 + Int(byte - '0')
  }

  number
}

// Returns the time that `write` would spell exactly as this cell, if there is one.
pub fn read(clock: Notation, cell: [u8]) -> Time? {
  (number, zone) = try parse(cell, clock.spelling)
  ticks = try clock.in_ticks().reading_of(number)
  if ticks < end_ticks { Time { ticks, zone } } else { none }
}

// What `Notation.read` would make of this time's cell. That's none for one that's dated, is off the
// step or shows 19 digits.
pub inline fn as_reading(clock: Notation, moment: Time) -> Int? {
  (exact, step) = (clock.in_ticks(), clock.ticks_per_step())
  shows_every_place = exact.spells(exact.places, moment.ticks % 10 == 0)
  is_too_long = shows_every_place and moment.ticks >= powers_of_ten[notation.max_digits]
  if clock.spelling.form.is_dated or is_too_long or moment.ticks % step != 0 { return none }
  moment.ticks / step
}

// Fails only for a time that `read` never returns.
pub inline fn write(clock: Notation, moment: Time, edit out: List<u8>) {
  exact = clock.in_ticks()
  Spelling { is_quoted, form, .. } = clock.spelling
  if not form.is_dated { return exact.write(moment.ticks, edit out) }

  unit = powers_of_ten[exact.places]
  if moment.ticks < 0 or moment.ticks / unit >= end_seconds { fail TooLarge {} }
  if is_quoted { out.push('"') }
  write_seconds(moment.ticks / unit, form.before_hour, edit out)
  exact.write_decimals(moment.ticks % unit, edit out)
  if form.has_zone { write_zone(moment.zone, edit out) }
  if is_quoted { out.push('"') }
}

inline fn write_seconds(seconds: Int, before_hour: u8, edit out: List<u8>) {
  require 0 <= seconds < end_seconds

  (day, second) = (Date.from_day_number(seconds / day_seconds), seconds % day_seconds)

  // A pair of digits starts at every third byte, but for the year's two.
  var text = [u8(0); date_size]
  for at, number in [
    day.year / 100,
    day.year % 100,
    day.month,
    day.day,
    second / 3600,
    second / 60 % 60,
    second % 60,
  ] {
    text.store_le16(max(3 * at - 1, 0), pair(number).load_le16(0))
  }

  (text[4], text[7], text[10], text[13], text[16]) = ('-', '-', before_hour, ':', ':')
  out.extend(text)
}

inline fn write_zone(zone: Zone, edit out: List<u8>) {
  if zone == 0 { return out.push('Z') }
  sign: u8 = if zone > day_minutes { '-' } else { '+' }
  (hours, minutes) = (pair((zone - 1) / 60 % 24), pair((zone - 1) % 60))
  out.extend([sign, hours[0], hours[1], ':', minutes[0], minutes[1]])
}

inline fn pair(number: Int) -> [u8; 2] {
  require 0 <= number < 100

  ['0' + u8(number / 10), '0' + u8(number % 10)]
}
