// Turns a piece of a CSV log into columns of integers, and back into the same bytes.
//
// Nothing is refused. A cell with no reading in it is a dropout, and a line that isn't a row is an
// aside. Both keep their text. A header is just a row of dropouts.
import ./notation { Notation }
import ./separator { Separator }

// Fitting takes time in proportion to the square of this. Wider lines are asides.
pub const max_channels = 32

pub type Notations = List<Notation> where 1 <= it.size <= max_channels

// What a log's rows look like.
pub data Layout { notations: Notations, has_crlf: Bool, separator: Separator = :comma }

pub data Sheet { rows: Size, columns: List<Column>, asides: List<Aside> }

// `levels` has the low 32 bits of each row's reading, which is enough because each is within 2^31
// of the origin, the first reading. A dropout holds the level before it, or the origin's.
pub data Column { origin: Int? = none, levels: List<i32> = [], dropouts: List<Dropout> = [] }

// A run of rows whose cells have the same text, and no reading.
pub data Dropout { start: Size, end: Size, text: List<u8> }

// Text that comes before this row, with its line endings.
pub data Aside { row: Size, text: List<u8> }

// Whether the dropouts are in order, and within the rows.
pub spec fn are_in_order(dropouts: [Dropout], rows: Int) -> Bool {
  every j, later in dropouts {
    later.start < later.end <= rows and every i in 0..j { dropouts[i].end <= later.start }
  }
}

// Whether everything but the levels is in order, and within the rows.
pub spec fn Sheet.is_outline(self, channels: Int) -> Bool {
  1 <= channels <= max_channels
    and @columns.size == channels
    and (every column in @columns { are_in_order(column.dropouts, @rows) })
    and every i, aside in @asides {
      aside.row <= @rows and (i == 0 or @asides[i - 1].row <= aside.row)
    }
}

pub spec fn Sheet.is_whole(self, channels: Int) -> Bool {
  @is_outline(channels) and every column in @columns { column.levels.size == @rows }
}

pub fn Layout.line_end(self) -> Str {
  if @has_crlf { "\r\n" } else { "\n" }
}

// What follows a channel's cells.
pub inline fn Layout.ending(self, channel: Int) -> Str {
  claim 1 <= result.size <= 2

  if channel < @notations.size - 1 { @separator.text } else { @line_end() }
}

pub fn Layout.empty_sheet(self) -> Sheet {
  Sheet { rows: 0, columns: List.filled(@notations.size, Column {}), asides: [] }
}

// The plain version of `scanning.parse`.
pub fn Layout.parse(self, text: [u8]) -> Sheet {
  var sheet = @empty_sheet()
  sheet.add_lines(self, text)
  sheet
}

pub fn Sheet.add_lines(edit self, layout: Layout, text: [u8]) {
  var rest = text
  while not rest.is_empty() {
    line = rest.first_items(rest.find_or_end('\n') + 1)
    rest = rest[line.size..]
    if line.strip_suffix(layout.line_end()) is some(cells)
        and layout.separator.count_in(cells) == layout.notations.size - 1 {
      @add_row(layout, cells)
    } else {
      @add_aside(line)
    }
  }
}

fn Sheet.add_row(edit self, layout: Layout, cells: [u8]) {
  var rest = cells
  for channel, edit column in @columns {
    (cell, after) = layout.separator.cut(rest)
    column.add(layout.notations[channel].read(cell), cell)
    if after is some(more) { rest = more }
  }

  @rows += 1
}

fn Sheet.add_aside(edit self, line: [u8]) {
  if @asides.last()?.row != @rows { @asides.push(Aside { row: @rows, text: [] }) }
  @asides[@asides.size - 1].text.extend(line)
}

pub inline fn Column.add(edit self, reading: Int?, cell: [u8]) {
  @levels.push(0)
  @set(@levels.size - 1, reading, cell)
}

// The rows before this one have to be settled, and those after it can't be dropouts yet.
pub inline fn Column.set(edit self, row: Size, reading: Int?, cell: [u8]) {
  if reading is some(number) {
    origin = @origin else number
    if @origin is none {
      @origin = origin
      @levels.fill(i32.wrap(origin))
    }

    if i32.of(i128(number) - origin) is not none {
      @levels[row] = i32.wrap(number)
      return
    }
  }

  @levels[row] = @levels.get(row - 1) else 0
  if edit @dropouts.last() is some(last) and last.end == row and last.text == cell {
    last.end += 1
  } else {
    @dropouts.push(Dropout { start: row, end: row + 1, text: copy cell })
  }
}

// For each column, how many of its dropouts have ended.
pub type DropoutCursor = [Size; max_channels]

// Whether every dropout from the cursor on ends after this row starts.
pub spec fn is_ahead(dropouts: [Dropout], cursor: Int, row: Int) -> Bool {
  0 <= cursor <= dropouts.size and every i in cursor..dropouts.size { dropouts[i].end > row }
}

pub spec fn Sheet.is_at(self, cursor: DropoutCursor, row: Int) -> Bool {
  @columns.size <= max_channels
    and every channel, column in @columns { is_ahead(column.dropouts, cursor[channel], row) }
}

// Adds the line that this row was parsed from, and moves the cursor past it.
pub fn Layout.print_row(
  self,
  sheet: Sheet,
  row: Size,
  edit cursor: DropoutCursor,
  edit out: List<u8>,
) {
  proved require sheet.is_whole(@notations.size), row < sheet.rows, sheet.is_at(cursor, row)
  claim never panics
  claim terminates
  claim if succeeds { sheet.is_at(cursor, row + 1) }

  for channel, column in sheet.columns {
    if column.dropouts.get(cursor[channel]) is some(dropout) and dropout.start <= row {
      out.extend(dropout.text)
      if dropout.end == row + 1 { cursor[channel] += 1 }
    } else {
      @notations[channel].write(column.reading(row), edit out)
    }

    for byte in @ending(channel).bytes { out.push(byte) }
  }
}

// A column with no readings counts from 0.
pub inline fn Column.base(self) -> Int { @origin else 0 }

// Before the first row, a column stands still at its origin.
pub spec fn Column.level(self, row: Int) -> i32 { @levels.get(row) else i32.wrap(@base()) }

pub spec fn is_in_dropout(dropouts: [Dropout], row: Int) -> Bool {
  any dropout in dropouts { dropout.start <= row < dropout.end }
}

inline fn Column.reading(self, row: Size) -> Int {
  @base().checked_add(@levels[row] -% i32.wrap(@base())) else fail notation.TooLarge {}
}
