// Turns a piece of a CSV log into columns of integers, and back into the same bytes.
//
// Nothing is refused. A cell with no reading in it is a dropout, and a line that isn't a row is an
// aside. Both keep their text. A header is just a row of dropouts.
import ./notation { Notation, Step, TooLarge }
import ./separator { Separator }
import ./times { Time }

// Fitting takes time in proportion to the square of this. Wider lines are asides.
pub const max_channels = 32

pub type Notations = List<Notation> where 1 <= it.size <= max_channels

// What a log's rows look like.
pub data Layout { notations: Notations, has_crlf: Bool, separator: Separator = :comma }

pub data Sheet { rows: Size, columns: List<Column>, asides: List<Aside> }

// `levels` has the low 32 bits of each row's reading, which is enough because each is within 2^31
// of the origin. That's the first reading, unless it's a stray. A dropout holds the level before
// it, or the origin's.
//
// A clock's times may be further apart than that, off its step, or dated. The first such time is an
// anchor. From there on, each time is the last one plus the level's change in steps, or else an
// anchor too. A clock's marker is never its origin or an anchor.
pub data Column {
  origin: Int? = none,
  levels: List<i32> = [],
  dropouts: List<Dropout> = [],
  anchors: List<Anchor> = [],
  last_time: Time = Time {},  // Only parsing uses this, once there's an anchor.
}

// A row whose time is given in full.
pub data Anchor { row: Size, time: Time }

// A run of rows whose cells have the same text, and no reading.
pub data Dropout { start: Size, end: Size, text: List<u8> }

// Text that comes before this row, with its line endings.
pub data Aside { row: Size, text: List<u8> }

// Whether the dropouts are in order, and within the rows.
pub spec fn are_in_order(dropouts: [Dropout], rows: Int) -> Bool {
  every j, later in dropouts {
    later.start < later.end <= rows and every i in 0..j { dropouts[i].end <= later.start }
  }
}

// Whether everything but the levels is in order, and within the rows.
pub spec fn Sheet.is_outline(self, channels: Int) -> Bool {
  1 <= channels <= max_channels
    and @columns.size == channels
    and (every column in @columns { are_in_order(column.dropouts, @rows) })
    and every i, aside in @asides {
      aside.row <= @rows and (i == 0 or @asides[i - 1].row <= aside.row)
    }
}

pub spec fn Sheet.is_whole(self, channels: Int) -> Bool {
  @is_outline(channels) and every column in @columns { column.levels.size == @rows }
}

pub fn Layout.line_end(self) -> Str {
  if @has_crlf { "\r\n" } else { "\n" }
}

// What follows a channel's cells.
pub inline fn Layout.ending(self, channel: Int) -> Str {
  claim 1 <= result.size <= 2

  if channel < @notations.size - 1 { @separator.text } else { @line_end() }
}

pub fn Layout.empty_sheet(self) -> Sheet {
  Sheet { rows: 0, columns: List.filled(@notations.size, Column {}), asides: [] }
}

// The plain version of `scanning.parse`.
pub fn Layout.parse(self, text: [u8]) -> Sheet {
  var sheet = @empty_sheet()
  sheet.add_lines(self, text)
  sheet.recover_from_strays(self)
  sheet
}

pub fn Sheet.add_lines(edit self, layout: Layout, text: [u8]) {
  var rest = text
  while not rest.is_empty() {
    line = rest.first_items(rest.find_or_end('\n') + 1)
    rest = rest[line.size..]
    if line.strip_suffix(layout.line_end()) is some(cells)
        and layout.separator.count_in(cells) == layout.notations.size - 1 {
      @add_row(layout, cells)
    } else {
      @add_aside(line)
    }
  }
}

fn Sheet.add_row(edit self, layout: Layout, cells: [u8]) {
  var rest = cells
  separator = layout.separator
  for channel, edit column in @columns {
    (cell, after) = separator.cut(rest)
    column.add(layout.notations[channel], cell)
    if after is some(more) { rest = more }
  }

  @rows += 1
}

fn Sheet.add_aside(edit self, line: [u8]) {
  if @asides.last()?.row != @rows { @asides.push(Aside { row: @rows, text: [] }) }
  @asides[@asides.size - 1].text.extend(line)
}

pub inline fn Column.add(edit self, notation: Notation, cell: [u8]) {
  @levels.push(0)
  @set(@levels.size - 1, notation, cell)
}

// The rows before this one have to be settled, and those after it can't be dropouts yet. If
// this makes the first anchor, their levels no longer stand for their cells.
pub inline fn Column.set(edit self, row: Size, notation: Notation, cell: [u8]) {
  if @anchors.is_empty()
      and notation.read(cell) is some(number)
      and (@origin is not none or not notation.is_marker(cell)) {
    origin = @origin else number
    if @origin is none {
      @origin = origin
      @levels.fill(i32.wrap(origin))
    }

    if i32.of(i128(number) - origin) is not none {
      @levels[row] = i32.wrap(number)
      return
    }
  }

  if notation.role is not :sensor
      and not notation.is_marker(cell)
      and times.read(notation, cell) is some(time) {
    @set_time(row, time, notation.ticks_per_step())
    return
  }

  @levels[row] = @levels.get(row - 1) else i32.wrap(@base())
  if edit @dropouts.last() is some(last) and last.end == row and last.text == cell {
    last.end += 1
  } else {
    @dropouts.push(Dropout { start: row, end: row + 1, text: copy cell })
  }
}

fn Column.set_time(edit self, row: Size, time: Time, step: Step) {
  level = @levels.get(row - 1) else 0
  last = replace(edit @last_time, time)
  ticks = time.ticks - last.ticks
  if not @anchors.is_empty()
      and time.zone == last.zone
      and ticks % step == 0
      and i32.of(ticks / step) is some(change) {
    @levels[row] = level +% change
    return
  }

  // Any level would do, and this one is the likeliest to be predicted.
  @levels[row] = level +% (level -% (@levels.get(row - 2) else level))
  @anchors.push(Anchor { row, time })
}

// A stray value that became an origin or an anchor can shut out the good ones after it.
pub fn Sheet.recover_from_strays(edit self, layout: Layout) {
  for channel, edit column in @columns {
    if column.recentered(layout.notations[channel]) is some(better) { column = better }
  }
}

// This many values could all be codes such as "not available", so they can't outweigh more cells.
const few_strays = 8

// Reads the column again with no anchors, from the middle one of the values that it left out.
// Returns none unless that leaves out less.
fn Column.recentered(self, notation: Notation) -> Column? {
  var loss = Loss {}, left_out = List<Int>()
  for dropout in @dropouts {
    number = real_number(notation, dropout.text) else continue
    loss.add(dropout.text, dropout.end - dropout.start)
    left_out.push(number)
  }

  left_out.sort()
  left_out.dedup()
  origin = try left_out.get(left_out.size / 2)

  // Where cells decide, anchors are only worth having for most of the rows.
  cells_to_beat = if @anchors.is_empty() { loss.cells } else { @levels.size / 2 }
  own_times = @times(notation) catch _ { panic("they were just parsed") }
  sensor = Notation { ..notation, role: :sensor }
  var other = Column { origin }, other_loss = Loss {}, next: Size = 0, cell = List<u8>()
  for row in 0..@levels.size {
    var matters = true
    cell.clear()
    if @dropouts.get(next) is some(dropout) and dropout.start <= row {
      cell.extend(dropout.text)
      matters = real_number(notation, cell) is not none
      next += Int(dropout.end == row + 1)
    } else {
      @write(notation, own_times, row, edit cell) catch _ { panic("it was just parsed") }
    }

    other.add(sensor, cell)
    if matters and other.dropouts.last()?.end == row + 1 { other_loss.add(cell, 1) }
    if (other_loss.changes, other_loss.cells) >= (loss.changes, cells_to_beat) { return none }
    if left_out.size <= few_strays and other_loss.cells >= cells_to_beat { return none }
  }

  other
}

// What a cell would read as from a near enough origin, unless it's the marker.
inline fn real_number(notation: Notation, cell: [u8]) -> Int? {
  if notation.is_marker(cell) { none } else { notation.read(cell) }
}

// The numbers that are kept as text. Strays tend to repeat one value, however many cells they fill,
// so what matters most is how often the value changes.
data Loss { changes: Int = 0, cells: Int = 0, last: List<u8> = [] }

fn Loss.add(edit self, cell: [u8], count: Int) {
  if cell != @last { (@changes, @last) = (@changes + 1, copy cell) }
  @cells += count
}

// Each column's times, for the rows from its first anchor on.
pub fn Layout.times_in(self, sheet: Sheet) -> List<List<Time>> {
  proved require sheet.is_whole(@notations.size)
  claim never panics
  claim terminates
  claim if succeeds { result.size == sheet.columns.size }

  var all = List<List<Time>>()
  for channel, column in sheet.columns { all.push(column.times(@notations[channel])) }
  all
}

fn Column.times(self, notation: Notation) -> List<Time> {
  first = @anchors.first()?.row else return []
  step = notation.ticks_per_step()
  var found = List<Time>(), time = Time {}, last_level: i32 = 0, next: Size = 0
  found.reserve_exact(max(@levels.size - first, 0))
  for row in first..@levels.size {
    if @anchors.get(next) is some(anchor) and anchor.row == row {
      (time, next) = (anchor.time, next + 1)
    } else {
      ticks = step.checked_mul(@levels[row] -% last_level) else fail TooLarge {}
      time.ticks = time.ticks.checked_add(ticks) else fail TooLarge {}
    }

    last_level = @levels[row]
    found.push(time)
  }

  found
}

// For each column, how many of its dropouts have ended.
pub type DropoutCursor = [Size; max_channels]

// Whether every dropout from the cursor on ends after this row starts.
pub spec fn is_ahead(dropouts: [Dropout], cursor: Int, row: Int) -> Bool {
  0 <= cursor <= dropouts.size and every i in cursor..dropouts.size { dropouts[i].end > row }
}

pub spec fn Sheet.is_at(self, cursor: DropoutCursor, row: Int) -> Bool {
  @columns.size <= max_channels
    and every channel, column in @columns { is_ahead(column.dropouts, cursor[channel], row) }
}

// Adds the line that this row was parsed from, and moves the cursor past it.
pub fn Layout.print_row(
  self,
  sheet: Sheet,
  all_times: [List<Time>],
  row: Size,
  edit cursor: DropoutCursor,
  edit out: List<u8>,
) {
  proved require sheet.is_whole(@notations.size), row < sheet.rows, sheet.is_at(cursor, row)
  proved require all_times.size == sheet.columns.size
  claim never panics
  claim terminates
  claim if succeeds { sheet.is_at(cursor, row + 1) }

  for channel, column in sheet.columns {
    if column.dropouts.get(cursor[channel]) is some(dropout) and dropout.start <= row {
      out.extend(dropout.text)
      if dropout.end == row + 1 { cursor[channel] += 1 }
    } else {
      column.write(@notations[channel], all_times[channel], row, edit out)
    }

    for byte in @ending(channel).bytes { out.push(byte) }
  }
}

// A column with no readings counts from 0.
pub inline fn Column.base(self) -> Int { @origin else 0 }

// Before the first row, a column stands still at its origin.
pub spec fn Column.level(self, row: Int) -> i32 { @levels.get(row) else i32.wrap(@base()) }

pub spec fn is_in_dropout(dropouts: [Dropout], row: Int) -> Bool {
  any dropout in dropouts { dropout.start <= row < dropout.end }
}

// Adds the cell that this row's reading was parsed from.
pub inline fn Column.write(
  self,
  notation: Notation,
  own_times: [Time],
  row: Size,
  edit out: List<u8>,
) {
  if own_times.get(row + own_times.size - @levels.size) is some(time) {
    times.write(notation, time, edit out)
  } else {
    reading = @base().checked_add(@levels[row] -% i32.wrap(@base())) else fail TooLarge {}
    notation.write(reading, edit out)
  }
}
