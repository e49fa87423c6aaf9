// Keeps a stray value, such as 4294967295 for "not available", from turning good ones into text.
import ./notation { Notation }
import ./sheet { Column, Layout, Sheet }

// A stray value that became an origin or an anchor can shut out the good ones after it.
pub fn recover(edit sheet: Sheet, layout: Layout) {
  for channel, edit column in sheet.columns {
    if recentered(column, layout.notations[channel]) is some(better) { column = better }
  }
}

// This many values could all be codes such as "not available", so they can't outweigh more cells.
const few_strays = 8

// Reads the column again with no anchors, from the middle one of the values that it left out.
// Returns none unless that leaves out less.
fn recentered(column: Column, notation: Notation) -> Column? {
  var loss = Loss {}, left_out = List<Int>()
  for dropout in column.dropouts {
    number = real_number(notation, dropout.text) else continue
    loss.add(dropout.text, dropout.end - dropout.start)
    left_out.push(number)
  }

  left_out.sort()
  left_out.dedup()
  origin = try left_out.get(left_out.size / 2)

  // Where cells decide, anchors are only worth having for most of the rows.
  cells_to_beat = if column.anchors.is_empty() { loss.cells } else { column.levels.size / 2 }
  own_times = column.times(notation) catch _ { panic("they were just parsed") }
  sensor = Notation { ..notation, role: :sensor }
  var other = Column { origin }, other_loss = Loss {}, next: Size = 0, cell = List<u8>()
  for row in 0..column.levels.size {
    var matters = true
    cell.clear()
    if column.dropouts.get(next) is some(dropout) and dropout.start <= row {
      cell.extend(dropout.text)
      matters = real_number(notation, cell) is not none
      next += Int(dropout.end == row + 1)
    } else {
      column.write(notation, own_times, row, edit cell) catch _ { panic("it was just parsed") }
    }

    other.add(sensor, cell)
    if matters and other.dropouts.last()?.end == row + 1 { other_loss.add(cell, 1) }
    if (other_loss.changes, other_loss.cells) >= (loss.changes, cells_to_beat) { return none }
    if left_out.size <= few_strays and other_loss.cells >= cells_to_beat { return none }
  }

  other
}

// What a cell would read as from a near enough origin, unless it's the marker.
inline fn real_number(notation: Notation, cell: [u8]) -> Int? {
  if notation.is_marker(cell) { none } else { notation.read(cell) }
}

// The numbers that are kept as text. Strays tend to repeat one value, however many cells they fill,
// so what matters most is how often the value changes.
data Loss { changes: Int = 0, cells: Int = 0, last: List<u8> = [] }

fn Loss.add(edit self, cell: [u8], count: Int) {
  if cell != @last { (@changes, @last) = (@changes + 1, copy cell) }
  @cells += count
}
