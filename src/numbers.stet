// The numbers among a column's cells in the sample, before it's known how the column is spelled.
import ./notation { Notation, Number, max_digits }
import ./spelling { Spelling, spelling_count }

// Each list has an item for each number, in order.
pub type Numbers {
  pub readonly digits: List<Int> = [],
  pub readonly places: List<u8> = [],
  pub readonly spelling_ids: List<u8> = [],
}

pub fn Numbers.with_room(count: Size) -> Numbers {
  var numbers = Numbers {}
  numbers.digits.reserve_exact(count)
  numbers.places.reserve_exact(count)
  numbers.spelling_ids.reserve_exact(count)
  numbers
}

pub inline fn Numbers.push(edit self, number: Number, spelling_id: u8) {
  @digits.push(number.digits)
  @places.push(u8(number.places))
  @spelling_ids.push(spelling_id)
}

pub fn Numbers.commonest_spelling(self) -> Spelling {
  if @spelling_ids.count(id => id != 0) == 0 { return Spelling {} }

  // A number with no decimals goes with either mark.
  var counts = [0; spelling_count]
  for at, id in @spelling_ids {
    counts[id] += 1
    if @places[at] == 0 {
      counts[Spelling { ..Spelling.with_id(id), has_comma: true }.id()] += 1
    }
  }

  Spelling.with_id(counts.find_max_by(count => count) else panic("it isn't empty"))
}

// Whether a number goes with this spelling. One with no decimals is noted as having a point.
inline fn Numbers.is_spelled(self, at: Size, spelling: Spelling) -> Bool {
  @spelling_ids[at] == spelling.id()
    or (@places[at] == 0 and @spelling_ids[at] == Spelling { ..spelling, has_comma: false }.id())
}

// How many numbers show each count of places, and don't or do end with a zero.
pub type PlaceCounts = [[Int; 2]; max_digits]

const longest_wholes = 10.pow(max_digits - 1)

// Counts only the numbers that have this spelling.
pub fn Numbers.place_counts(self, spelling: Spelling) -> PlaceCounts {
  var counts = [[0; 2]; max_digits], long = 0
  for at, digits in @digits {
    if not @is_spelled(at, spelling) { continue }
    counts[@places[at]][Int(digits % 10 == 0)] += 1
    long += Int(digits >= longest_wholes)
  }

  // Whole nanoseconds have no room for an odd cell's decimals.
  total = counts.sum(by_ending => by_ending.sum())
  if 2 * long > total and 2 * counts[0].sum() > total { counts[1..].fill([0, 0]) }
  counts
}

// Leaves out the numbers that the notation can't spell. The readings reuse the digits' memory.
pub fn Numbers.into_readings_without_repeats(take self, notation: Notation) -> List<Int> {
  var count: Size = 0, last = Int.min_value()
  for at in 0..@digits.size {
    if not @is_spelled(at, notation.spelling) { continue }
    reading = notation.reading_of(Number { digits: @digits[at], places: @places[at] }) else continue
    @digits[count] = reading
    count += Int(reading != last)
    last = reading
  }

  @digits.truncate(count)
  take @digits
}
