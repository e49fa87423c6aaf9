// A sheet is a piece of a CSV log, as columns of integers that give the same bytes back.
//
// Nothing is refused. A cell with no reading in it is a dropout, and a line that isn't a row is an
// aside. Both keep their text. A header is just a row of dropouts.
part sheet_parsing, sheet_printing

import ./notation { Notation, Step, TooLarge }
import ./separator { Separator }
import ./strays
import ./times { Time }

// Fitting takes time in proportion to the square of this. Wider lines are asides.
pub const max_channels = 32

pub type Notations = List<Notation> where 1 <= it.size <= max_channels

// What a log's rows look like.
pub data Layout { notations: Notations, has_crlf: Bool, separator: Separator = :comma }

pub data Sheet { rows: Size, columns: List<Column>, asides: List<Aside> }

// `levels` has the low 32 bits of each row's reading, which is enough because each is within 2^31
// of the origin. That's the first reading, unless it's a stray. A dropout holds the level before
// it, or the origin's.
//
// A clock's times may be further apart than that, off its step, or dated. The first such time is an
// anchor. From there on, each time is the last one plus the level's change in steps, or else an
// anchor too. A clock's marker is never its origin or an anchor.
pub data Column {
  origin: Int? = none,
  levels: List<i32> = [],
  dropouts: List<Dropout> = [],
  anchors: List<Anchor> = [],
  last_time: Time = Time {},  // Only parsing uses this, once there's an anchor.
}

// A row whose time is given in full.
pub data Anchor { row: Size, time: Time }

// A run of rows whose cells have the same text, and no reading.
pub data Dropout { start: Size, end: Size, text: List<u8> }

// Text that comes before this row, with its line endings.
pub data Aside { row: Size, text: List<u8> }

// Whether the dropouts are in order, and within the rows.
pub spec fn are_in_order(dropouts: [Dropout], rows: Int) -> Bool {
  every j, later in dropouts {
    later.start < later.end <= rows and every i in 0..j { dropouts[i].end <= later.start }
  }
}

// Whether everything but the levels is in order, and within the rows.
pub spec fn Sheet.is_outline(self, channels: Int) -> Bool {
  1 <= channels <= max_channels
    and @columns.size == channels
    and (every column in @columns { are_in_order(column.dropouts, @rows) })
    and every i, aside in @asides {
      aside.row <= @rows and (i == 0 or @asides[i - 1].row <= aside.row)
    }
}

pub spec fn Sheet.is_whole(self, channels: Int) -> Bool {
  @is_outline(channels) and every column in @columns { column.levels.size == @rows }
}

pub fn Layout.line_end(self) -> Str {
  if @has_crlf { "\r\n" } else { "\n" }
}

// What follows a channel's cells.
pub inline fn Layout.ending(self, channel: Int) -> Str {
  claim 1 <= result.size <= 2

  if channel < @notations.size - 1 { @separator.text } else { @line_end() }
}

// A column with no readings counts from 0.
pub inline fn Column.base(self) -> Int { @origin else 0 }

// Before the first row, a column stands still at its origin.
pub spec fn Column.level(self, row: Int) -> i32 { @levels.get(row) else i32.wrap(@base()) }

pub spec fn is_in_dropout(dropouts: [Dropout], row: Int) -> Bool {
  any dropout in dropouts { dropout.start <= row < dropout.end }
}
