// A stray is a number that stands where a reading should be, such as 4294967295 for "not
// available". A marker is a clock's own stray, such as the 0 that a logger writes until it knows
// the time. Either takes little room as text, but mustn't turn the good values around it into text.
//
// This is the whole rule, in the order that it's applied. From the sample:
//   1. When the spelling of times from 1970 is chosen, a repeated value has one vote
//      (`voters_among`).
//   2. A column that could hold times may have a suspect (`suspect_among`). `clocks` then decides
//      from the rest of its values whether it's a clock.
//   3. A clock that would need anchors takes its suspect for its marker, if the rest wouldn't need
//      them or it's the one negative value (`Suspect.as_marker`). The notation keeps the marker, so
//      that it's known in every block.
// In each block:
//   4. Parsing never makes the marker an origin or an anchor (`Column.set`). So it's a reading only
//      if it's on the step and in reach of the origin, and no anchor has come yet.
//   5. Any other stray may become an origin or an anchor, and shut out the good values after it. If
//      another origin loses less, the column is moved to that one (`recover`).
// In `show`:
//   6. A stray in a column's first cell isn't the column's name (`starts_with_stray`).
import ./notation { Notation, Number, Step, max_digits, parse, powers_of_ten }
import ./numbers { Numbers }
import ./sheet { Column, Layout, Sheet }
import ./spelling { spelling_count }
import ./times { distance, large_count, need_anchors }

// If these are times from 1970 that aren't all spelled alike, returns them without any that repeats
// the last one that was spelled as it is. None means that they all vote.
pub fn voters_among(numbers: Numbers) -> Numbers? {
  (all_places, ids) = (numbers.places[..], numbers.spelling_ids[..])
  if numbers.digits.count(digits => digits >= large_count) < 2 { return none }
  if all_places.min() == all_places.max() and ids.min() == ids.max() { return none }

  var voters = Numbers.with_room(0), large = 0
  var last = [[Int.min_value(); max_digits]; spelling_count]
  for at, digits in numbers.digits {
    (places, id) = (all_places[at], ids[at])
    if replace(edit last[id][places], digits) == digits { continue }
    voters.push(Number { digits, places }, id)
    large += Int(digits / large_count >= powers_of_ten[places])
  }

  if 2 * large > voters.digits.size { voters } else { none }
}

// A value that seems to stand in for some of a column's times, and the rest without their repeats.
pub type Suspect { value: Int, is_lone_negative: Bool, pub rest: List<Int> }

// The readings are in order, and without repeats.
pub fn suspect_among(readings: [Int]) -> Suspect? {
  negative = lone_negative(readings)
  value = try (negative else commonest_interruption(readings))
  var rest = readings.filter(reading => reading != value)
  rest.dedup()
  Suspect { value, is_lone_negative: negative is not none, rest }
}

// No time is negative, so one such value among large ones is a stray, however seldom it comes.
fn lone_negative(readings: [Int]) -> Int? {
  lowest = try readings.min()
  is_alone = lowest < 0 and readings.all(reading => reading == lowest or reading >= large_count)
  if is_alone { lowest } else { none }
}

// A value that interrupts a count no more often than this may be a clock that's being reset.
const few_interruptions = 8

// The value, such as 0, that the readings keep jumping to and straight back from, if there is one.
fn commonest_interruption(readings: [Int]) -> Int? {
  var interruptions = List<Int>()
  for at in 2..readings.size {
    (before, reading, after) = (readings[at - 2], readings[at - 1], readings[at])
    if (before < reading) != (reading < after)
        and distance(before, after) < distance(reading, after) {
      interruptions.push(reading)
    }
  }

  interruptions.sort()
  commonest = try interruptions.chunks_by(value => value).max_by(run => run.size)
  if commonest.size > few_interruptions { commonest[0] } else { none }
}

// Text takes less room than two anchors, so a suspect that alone needs them is the marker. `all`
// the readings are those that it was found among.
pub fn Suspect.as_marker(self, all: [Int], step: Step) -> Int? {
  if not need_anchors(all, step) { return none }
  if @is_lone_negative or not need_anchors(@rest, step) { @value } else { none }
}

// Moves each column of a sheet that has just been parsed to another origin, if that loses less.
pub fn recover(edit sheet: Sheet, layout: Layout) {
  for channel, edit column in sheet.columns {
    if recentered(column, layout.notations[channel]) is some(better) { column = better }
  }
}

// The column as it would be with no anchors, if its origin were the middle one of the numbers that
// it left out. Returns none unless that leaves out less.
fn recentered(column: Column, notation: Notation) -> Column? {
  (old_loss, left_out) = loss_of(column, notation)
  origin = try left_out.get(left_out.size / 2)
  bar = Bar {
    changes: old_loss.changes,

    // Anchors are only worth having for most of the rows.
    cells: if column.anchors.is_empty() { old_loss.cells } else { column.levels.size / 2 },
    could_be_codes: left_out.size <= most_codes,
  }

  own_times = column.times(notation) catch _ { panic("they were just parsed") }
  var other = Column { origin }, loss = Loss {}, next: Size = 0, cell = List<u8>()
  for row in 0..column.levels.size {
    if column.dropouts.get(next) is some(dropout) and dropout.start <= row {
      next += Int(dropout.end == row + 1)
      if other.add_if_in_reach(notation.read(dropout.text)) { continue }
      other.add_text(dropout.text)
      if lost_number(notation, dropout.text) is not none { loss.add(dropout.text, 1) }
    } else {
      if other.add_if_in_reach(column.reading(notation, own_times, row)) { continue }

      // This was a reading, and now has to be text.
      cell.clear()
      column.write(notation, own_times, row, edit cell) catch _ { panic("it was just parsed") }
      other.add_text(cell)
      loss.add(cell, 1)
    }

    // A loss only grows, so one stray is settled within a few rows.
    if not loss.is_under(bar) { return none }
  }

  other
}

// The numbers that a column keeps as text, apart from its marker.
data Loss { changes: Int = 0, cells: Int = 0, last: List<u8> = [] }

fn Loss.add(edit self, cell: [u8], count: Int) {
  if cell != @last { (@changes, @last) = (@changes + 1, copy cell) }
  @cells += count
}

// Also returns the different numbers, from the lowest up.
fn loss_of(column: Column, notation: Notation) -> (Loss, List<Int>) {
  var loss = Loss {}, numbers = List<Int>()
  for dropout in column.dropouts {
    numbers.push(lost_number(notation, dropout.text) else continue)
    loss.add(dropout.text, dropout.end - dropout.start)
  }

  numbers.sort()
  numbers.dedup()
  (loss, numbers)
}

// What a dropout would have read as from a near enough origin, unless it's the marker.
inline fn lost_number(notation: Notation, text: [u8]) -> Int? {
  if notation.is_marker(text) { none } else { notation.read(text) }
}

// This many values could all be codes such as "not available", so they can't outweigh more cells.
const most_codes = 8

// What another origin has to do better than.
data Bar { changes: Int, cells: Int, could_be_codes: Bool }

// Strays tend to repeat one value, however many cells they fill, so what matters most is how often
// the value changes.
fn Loss.is_under(self, bar: Bar) -> Bool {
  if @changes > bar.changes { return false }
  cells_decide = @changes == bar.changes or bar.could_be_codes
  not cells_decide or @cells < bar.cells
}

// Whether the first cell is text only because it's a stray. The notation's marker isn't enough to
// go by, since a sensor has none and nor has an older file. A marker may be spelled unlike its
// column, and is then told from a name such as 190 by coming again.
pub fn starts_with_stray(column: Column, notation: Notation) -> Bool {
  first = column.dropouts.first() else return false
  recurs = first.end > 1 or column.dropouts.count(dropout => dropout.text == first.text) > 1
  first.start == 0
    and (notation.read(first.text) is not none or (recurs and parse(first.text) is not none))
}
