// Makes a sheet's text again, a cell at a time. `printing` does the same in vectors, and comes here
// for whatever is unusual.
part of sheet

// Each column's times, for the rows from its first anchor on.
pub fn Layout.times_in(self, sheet: Sheet) -> List<List<Time>> {
  proved require sheet.is_whole(@notations.size)
  claim never panics
  claim terminates
  claim if succeeds { result.size == sheet.columns.size }

  var all = List<List<Time>>()
  for channel, column in sheet.columns { all.push(column.times(@notations[channel])) }
  all
}

pub fn Column.times(self, notation: Notation) -> List<Time> {
  first = @anchors.first()?.row else return []
  step = notation.ticks_per_step()
  var found = List<Time>(), time = Time {}, last_level: i32 = 0, next: Size = 0
  found.reserve_exact(max(@levels.size - first, 0))
  for row in first..@levels.size {
    if @anchors.get(next) is some(anchor) and anchor.row == row {
      (time, next) = (anchor.time, next + 1)
    } else {
      ticks = step.checked_mul(@levels[row] -% last_level) else fail TooLarge {}
      time.ticks = time.ticks.checked_add(ticks) else fail TooLarge {}
    }

    last_level = @levels[row]
    found.push(time)
  }

  found
}

// For each column, how many of its dropouts have ended.
pub type DropoutCursor = [Size; max_channels]

// Whether every dropout from the cursor on ends after this row starts.
pub spec fn is_ahead(dropouts: [Dropout], cursor: Int, row: Int) -> Bool {
  0 <= cursor <= dropouts.size and every i in cursor..dropouts.size { dropouts[i].end > row }
}

pub spec fn Sheet.is_at(self, cursor: DropoutCursor, row: Int) -> Bool {
  @columns.size <= max_channels
    and every channel, column in @columns { is_ahead(column.dropouts, cursor[channel], row) }
}

// Adds the line that this row was parsed from, and moves the cursor past it.
pub fn Layout.print_row(
  self,
  sheet: Sheet,
  all_times: [List<Time>],
  row: Size,
  edit cursor: DropoutCursor,
  edit out: List<u8>,
) {
  proved require sheet.is_whole(@notations.size), row < sheet.rows, sheet.is_at(cursor, row)
  proved require all_times.size == sheet.columns.size
  claim never panics
  claim terminates
  claim if succeeds { sheet.is_at(cursor, row + 1) }

  for channel, column in sheet.columns {
    if column.dropouts.get(cursor[channel]) is some(dropout) and dropout.start <= row {
      out.extend(dropout.text)
      if dropout.end == row + 1 { cursor[channel] += 1 }
    } else {
      column.write(@notations[channel], all_times[channel], row, edit out)
    }

    for byte in @ending(channel).bytes { out.push(byte) }
  }
}

// Adds the cell that this row's reading was parsed from.
pub inline fn Column.write(
  self,
  notation: Notation,
  own_times: [Time],
  row: Size,
  edit out: List<u8>,
) {
  if @time_at(own_times, row) is some(time) {
    times.write(notation, time, edit out)
  } else {
    notation.write(@level_reading(row) else fail TooLarge {}, edit out)
  }
}

// What `Notation.read` would make of the cell that `write` adds.
pub inline fn Column.reading(self, notation: Notation, own_times: [Time], row: Size) -> Int? {
  if @time_at(own_times, row) is some(time) {
    times.as_reading(notation, time)
  } else {
    @level_reading(row)
  }
}

inline fn Column.time_at(self, own_times: [Time], row: Size) -> Time? {
  copy own_times.get(row + own_times.size - @levels.size)
}

inline fn Column.level_reading(self, row: Size) -> Int? {
  @base().checked_add(@levels[row] -% i32.wrap(@base()))
}
