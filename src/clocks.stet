// Guesses whether a column holds times. A time has to stay a reading however it jumps, whereas a
// sensor's stray value, such as 65535, takes less room as text.
import ./divisor { Divisor }
import ./notation { Notation, Step, max_digits, max_time_places }
import ./times { end_ticks }

// How many numbers show each count of places, and don't or do end with a zero.
pub type PlaceCounts = [[Int; 2]; max_digits]

// Returns the column's notation as a clock, if it looks like one. `all` its readings are in order,
// without repeats, and count in the notation's last place.
pub fn as_clock(found: Notation, all: [Int], counts: PlaceCounts) -> Notation? {
  if found.places > max_time_places { return none }
  is_dated = found.spelling.form.is_dated
  are_times = is_dated or look_like_times(all, found.places)
  if not are_times and not are_often_large(all, found.places) { return none }

  negative = only_negative(all)
  stray = if is_dated { none } else { negative else commonest_stray(all) }
  var readings = all.filter(reading => reading != stray)
  readings.dedup()

  // Unless the rest go one way, it may be they that are the strays.
  is_clock = if stray is none {
    are_times
  } else {
    go_one_way(readings) or (are_times and need_anchors(readings, found.step))
  }

  if not is_clock { return none }

  // Text takes less room than two anchors, so a stray that alone needs them is a marker.
  is_marked = stray is not none
    and need_anchors(all, found.step)
    and (negative is not none or not need_anchors(readings, found.step))

  // A sample may not have the rare times that drop many zeros, or that need many places.
  drops_zeros = found.min_places < found.places
  shows_zeros = counts[found.min_places][1] > 0
  is_fixed = not drops_zeros and shows_zeros and found.places > 1
  is_whole = not is_dated and counts[1..].all(by_ending => by_ending.sum() == 0)
  could_be_seconds = (readings.max() else 0) < end_ticks / 10.pow(max_time_places - found.places)
  repeats = counts.sum(by_ending => by_ending.sum()) - all.size
  Notation {
    ..found,
    step: if is_step_worthwhile(readings, found.step, repeats) { found.step } else { 1 },
    min_places: if drops_zeros and not shows_zeros { 0 } else { found.min_places },
    role: if could_be_seconds and not is_fixed and not is_whole { :fine_clock } else { :clock },
    marker: if is_marked { stray } else { none },
  }
}

// Roughly what an anchor takes.
const anchor_bits = 32

// A steady clock costs next to nothing on any step, whereas each time that just misses it is an
// anchor. A clock that repeats itself isn't steady.
fn is_step_worthwhile(readings: [Int], step: Step, repeats: Int) -> Bool {
  if step == 1 { return true }

  (divisor, step_bits) = (Divisor.of(step), u64(step).bit_width() - 1)
  var saved = min(repeats, readings.size) * step_bits, last_change: u64 = 0
  for at in 1..readings.size {
    change = distance(readings[at], readings[at - 1])
    if not divisor.divide(change).1 {
      if change / 2 <= last_change { saved -= anchor_bits }
    } else if change >= 1 << 31 {
      saved += anchor_bits
    } else if replace(edit last_change, change) != change {
      saved += step_bits
    }
  }

  saved >= 0
}

inline fn distance(a: Int, b: Int) -> u64 { u64.wrap(max(a, b) -% min(a, b)) }

// No time is negative, so one such value among large ones is a stray, however seldom it comes.
fn only_negative(readings: [Int]) -> Int? {
  lowest = try readings.min()
  is_alone = lowest < 0 and readings.all(reading => reading == lowest or reading >= large_count)
  if is_alone { lowest } else { none }
}

// The value, such as 0, that keeps standing in for a reading, if there is one.
fn commonest_stray(readings: [Int]) -> Int? {
  var strays = List<Int>()
  for at in 2..readings.size {
    (before, reading, after) = (readings[at - 2], readings[at - 1], readings[at])
    if (before < reading) != (reading < after)
        and distance(before, after) < distance(reading, after) {
      strays.push(reading)
    }
  }

  strays.sort()
  commonest = try strays.chunks_by(stray => stray).max_by(run => run.size)
  if commonest.size > few_falls { commonest[0] } else { none }
}

fn need_anchors(readings: [Int], step: Step) -> Bool {
  (some(lowest), some(highest)) = (readings.min(), readings.max()) else return false
  highest >= 10.pow(max_digits)
    or distance(lowest, highest) / u64(step) >= 1 << 31
    or readings.any(reading => reading % step != 0)
}

// Any clock may be set back this often, however short its log is.
const few_falls = 8

// In seconds, this is early in 1973.
pub const large_count = 100_000_000

// Small numbers have to rise nearly always. Large ones have to go mostly one way, or else be so
// long or so far apart that many would be kept as text.
simd fn look_like_times(readings: [Int], places: Int) -> Bool {
  falls = count_falls(readings)
  if 2 * readings.count(reading => reading < 0) >= readings.size { return false }
  if falls <= few_falls + readings.size / 256 { return true }
  if not are_often_large(readings, places) { return false }
  (some(lowest), some(highest)) = (readings.min(), readings.max()) else return false
  min(falls, readings.size - falls) <= few_falls + readings.size / 3
    or highest >= 10.pow(max_digits)
    or highest - (1 << 32) >= lowest
}

simd fn are_often_large(readings: [Int], places: Int) -> Bool {
  least_large = large_count * 10.pow(places)
  3 * readings.count(reading => reading >= least_large) >= readings.size
}

// Whether over three in four of their changes are in one direction.
fn go_one_way(readings: [Int]) -> Bool {
  (changes, falls) = (readings.size - 1, count_falls(readings))
  changes > 0 and 4 * min(falls, changes - falls) < changes
}

simd fn count_falls(readings: [Int]) -> Int {
  var falls = 0
  for at in 1..readings.size { falls += Int(readings[at] < readings[at - 1]) }
  falls
}
