// Makes a sheet from text, a cell at a time. `scanning` does the same in vectors, and comes here
// for whatever is unusual.
part of sheet

pub fn Layout.empty_sheet(self) -> Sheet {
  Sheet { rows: 0, columns: List.filled(@notations.size, Column {}), asides: [] }
}

// The plain version of `scanning.parse`.
pub fn Layout.parse(self, text: [u8]) -> Sheet {
  var sheet = @empty_sheet()
  sheet.add_lines(self, text)
  strays.recover(edit sheet, self)
  sheet
}

pub fn Sheet.add_lines(edit self, layout: Layout, text: [u8]) {
  var rest = text
  while not rest.is_empty() {
    line = rest.first_items(rest.find_or_end('\n') + 1)
    rest = rest[line.size..]
    if line.strip_suffix(layout.line_end()) is some(cells)
        and layout.separator.count_in(cells) == layout.notations.size - 1 {
      @add_row(layout, cells)
    } else {
      @add_aside(line)
    }
  }
}

fn Sheet.add_row(edit self, layout: Layout, cells: [u8]) {
  var rest = cells
  separator = layout.separator
  for channel, edit column in @columns {
    (cell, after) = separator.cut(rest)
    column.add(layout.notations[channel], cell)
    if after is some(more) { rest = more }
  }

  @rows += 1
}

fn Sheet.add_aside(edit self, line: [u8]) {
  if @asides.last()?.row != @rows { @asides.push(Aside { row: @rows, text: [] }) }
  @asides[@asides.size - 1].text.extend(line)
}

pub inline fn Column.add(edit self, notation: Notation, cell: [u8]) {
  @levels.push(0)
  @set(@levels.size - 1, notation, cell)
}

// The rows before this one have to be settled, and those after it can't be dropouts yet. If
// this makes the first anchor, their levels no longer stand for their cells.
pub inline fn Column.set(edit self, row: Size, notation: Notation, cell: [u8]) {
  if @anchors.is_empty() and notation.read(cell) is some(reading) {
    if @origin is none and not notation.is_marker(cell) {
      @origin = reading
      @levels.fill(i32.wrap(reading))
    }

    if @reaches(reading) {
      @levels[row] = i32.wrap(reading)
      return
    }
  }

  if notation.role is not :sensor
      and not notation.is_marker(cell)
      and times.read(notation, cell) is some(time) {
    @set_time(row, time, notation.ticks_per_step())
  } else {
    @set_text(row, cell)
  }
}

// Whether a level can stand for this reading.
inline fn Column.reaches(self, reading: Int) -> Bool {
  @origin is some(origin) and i32.of(i128(reading) - origin) is not none
}

// Adds a row to a column that has no anchors, unless this returns false.
pub inline fn Column.add_if_in_reach(edit self, reading: Int?) -> Bool {
  found = reading else return false
  if not @reaches(found) { return false }
  @levels.push(i32.wrap(found))
  true
}

pub inline fn Column.add_text(edit self, cell: [u8]) {
  @levels.push(0)
  @set_text(@levels.size - 1, cell)
}

inline fn Column.set_text(edit self, row: Size, cell: [u8]) {
  @levels[row] = @levels.get(row - 1) else i32.wrap(@base())
  if edit @dropouts.last() is some(last) and last.end == row and last.text == cell {
    last.end += 1
  } else {
    @dropouts.push(Dropout { start: row, end: row + 1, text: copy cell })
  }
}

fn Column.set_time(edit self, row: Size, time: Time, step: Step) {
  level = @levels.get(row - 1) else 0
  last = replace(edit @last_time, time)
  ticks = time.ticks - last.ticks
  if not @anchors.is_empty()
      and time.zone == last.zone
      and ticks % step == 0
      and i32.of(ticks / step) is some(change) {
    @levels[row] = level +% change
    return
  }

  // Any level would do, and this one is the likeliest to be predicted.
  @levels[row] = level +% (level -% (@levels.get(row - 2) else level))
  @anchors.push(Anchor { row, time })
}
