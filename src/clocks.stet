// Guesses whether a column holds times. A time has to stay a reading however it jumps, whereas a
// sensor's stray value, such as 65535, takes less room as text.
import ./divisor { Divisor }
import ./notation { Notation, Places, Role, Step, max_digits, max_time_places }
import ./numbers { PlaceCounts }
import ./strays
import ./times { distance, end_ticks, large_count, need_anchors }

// Returns the column's notation as a clock, if it looks like one. `all` its readings are in order,
// without repeats, and count in the notation's last place.
pub fn as_clock(found: Notation, all: [Int], counts: PlaceCounts) -> Notation? {
  seen = try times_among(found, all)
  repeats = counts.sum(by_ending => by_ending.sum()) - all.size
  Notation {
    ..found,
    step: if is_step_worthwhile(seen.real, found.step, repeats) { found.step } else { 1 },
    min_places: fewest_places(found, counts),
    role: role_for(found, seen.real, counts),
    marker: seen.marker,
  }
}

data Times { real: List<Int>, marker: Int? = none }

// Returns none unless the readings are times, with or without one value that stands in for some.
fn times_among(found: Notation, all: [Int]) -> Times? {
  if found.places > max_time_places { return none }
  if found.spelling.form.is_dated { return Times { real: copy all } }

  are_times = look_like_times(all, found.places)
  if not are_times and not are_often_large(all, found.places) { return none }
  suspect = strays.suspect_among(all) else {
    return if are_times { Times { real: copy all } } else { none }
  }

  // Unless the rest go one way, it may be they that are the strays.
  are_real = go_one_way(suspect.rest) or (are_times and need_anchors(suspect.rest, found.step))
  if not are_real { return none }
  marker = suspect.as_marker(all, found.step)
  Times { real: take suspect.rest, marker }
}

// A sample may not have the rare times that drop many zeros.
fn fewest_places(found: Notation, counts: PlaceCounts) -> Places {
  if drops_zeros(found) and not shows_zeros(found, counts) { 0 } else { found.min_places }
}

// Nor may it have those that need many places. There's room for them only if the times are seconds.
fn role_for(found: Notation, real_times: [Int], counts: PlaceCounts) -> Role {
  could_be_seconds = (real_times.max() else 0) < end_ticks / 10.pow(max_time_places - found.places)
  is_fixed = found.places > 1 and not drops_zeros(found) and shows_zeros(found, counts)
  is_whole = not found.spelling.form.is_dated and counts[1..].all(by_ending => by_ending.sum() == 0)
  if could_be_seconds and not is_fixed and not is_whole { :fine_clock } else { :clock }
}

fn drops_zeros(found: Notation) -> Bool { found.min_places < found.places }

// Whether any of the numbers with the fewest places ends with a zero.
fn shows_zeros(found: Notation, counts: PlaceCounts) -> Bool { counts[found.min_places][1] > 0 }

// Roughly what an anchor takes.
const anchor_bits = 32

// A steady clock costs next to nothing on any step, whereas each time that just misses it is an
// anchor. A clock that repeats itself isn't steady.
fn is_step_worthwhile(readings: [Int], step: Step, repeats: Int) -> Bool {
  if step == 1 { return true }

  (divisor, step_bits) = (Divisor.of(step), u64(step).bit_width() - 1)
  var saved = min(repeats, readings.size) * step_bits, last_change: u64 = 0
  for at in 1..readings.size {
    change = distance(readings[at], readings[at - 1])
    if not divisor.divide(change).1 {
      if change / 2 <= last_change { saved -= anchor_bits }
    } else if change >= 1 << 31 {
      saved += anchor_bits
    } else if replace(edit last_change, change) != change {
      saved += step_bits
    }
  }

  saved >= 0
}

// Any clock may be set back this often, however short its log is.
const few_falls = 8

// Small numbers have to rise nearly always. Large ones have to go mostly one way, or else be so
// long or so far apart that many would be kept as text.
simd fn look_like_times(readings: [Int], places: Int) -> Bool {
  falls = count_falls(readings)
  if 2 * readings.count(reading => reading < 0) >= readings.size { return false }
  if falls <= few_falls + readings.size / 256 { return true }
  if not are_often_large(readings, places) { return false }
  (some(lowest), some(highest)) = (readings.min(), readings.max()) else return false
  min(falls, readings.size - falls) <= few_falls + readings.size / 3
    or highest >= 10.pow(max_digits)
    or highest - (1 << 32) >= lowest
}

simd fn are_often_large(readings: [Int], places: Int) -> Bool {
  least_large = large_count * 10.pow(places)
  3 * readings.count(reading => reading >= least_large) >= readings.size
}

// Whether over three in four of their changes are in one direction.
fn go_one_way(readings: [Int]) -> Bool {
  (changes, falls) = (readings.size - 1, count_falls(readings))
  changes > 0 and 4 * min(falls, changes - falls) < changes
}

simd fn count_falls(readings: [Int]) -> Int {
  var falls = 0
  for at in 1..readings.size { falls += Int(readings[at] < readings[at - 1]) }
  falls
}
