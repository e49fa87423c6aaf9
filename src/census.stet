// Counts how each column's cells were packed, for `show --columns`. It takes the blocks one at a
// time, in order, and keeps none.
import csv
import ./block { Block }
import ./counting { line_count, plus }
import ./notation { Notation }
import ./sheet { Column, Sheet, are_in_order, is_in_dropout }

pub data CellCounts { readings: Int = 0, empty: Int = 0, text: Int = 0 }

pub spec fn CellCounts.add_up_to(self, lines: Int) -> Bool {
  @readings >= 0 and @empty >= 0 and @text >= 0 and @readings + @empty + @text == lines
}

pub type Census {
  pub readonly columns: List<CellCounts>,
  pub readonly lines: Int = 0,
  is_mid_line: Bool = false,  // Whether a line has begun, and hasn't been counted.
}
  claim @lines >= 0 and every counts in @columns { counts.add_up_to(@lines) }

pub fn Census.new(channels: Size) -> Census {
  Census { columns: List.filled(channels, CellCounts {}) }
}

// How many of these rows have a reading in the column.
pub spec fn readings_in(column: Column, first: Int, end: Int) -> Int {
  range_list(first, end).count(row => not is_in_dropout(column.dropouts, row))
}

pub fn Census.add(edit self, block: Block) {
  proved require block.outline.is_outline(@columns.size)
  claim never panics except [plus]
  claim terminates
  claim @columns.size == old @columns.size

  // Only what was packed as a reading is counted as one.
  claim every channel, column in block.outline.columns {
    @columns[channel].readings - (old @columns)[channel].readings
      == readings_in(column, (old self).first_whole_row(block.outline), block.outline.rows)
  }

  Sheet { rows, columns, asides } = block.outline
  first = @first_whole_row(block.outline)
  @add_rows(columns, first, rows)

  var text_lines: Int = first
  for aside in asides { text_lines = plus(text_lines, line_count(aside.text)) }
  @add_text_lines(text_lines)
  @is_mid_line = asides.last() is some(last) and last.row == rows and not last.text.ends_with("\n")
}

// The end of a line that was too long for a block may look like a row.
pub fn Census.first_whole_row(self, outline: Sheet) -> Size {
  claim result <= min(outline.rows, 1)

  Int(@is_mid_line and outline.rows > 0 and outline.asides.first()?.row != 0)
}

fn Census.add_rows(edit self, columns: [Column], first: Size, end: Size) {
  proved require columns.size == @columns.size,
    first <= end,
    every column in columns { are_in_order(column.dropouts, end) }
  claim @columns.size == old @columns.size
  claim every channel, column in columns {
    @columns[channel].readings == (old @columns)[channel].readings + readings_in(column, first, end)
  }

  lines = plus(@lines, end - first)
  @columns = List.filled_by(
    columns.size,
    channel => @columns[channel].with_cells(count_cells(columns[channel], first, end)),
  )
  @lines = lines
}

fn Census.add_text_lines(edit self, count: Int) {
  proved require count >= 0
  claim @columns.size == old @columns.size
  claim every channel, counts in @columns { counts.readings == (old @columns)[channel].readings }

  lines = plus(@lines, count)
  @columns = @columns.map(counts => counts.with_cells(CellCounts { text: count }))
  @lines = lines
}

inline fn CellCounts.with_cells(self, more: CellCounts) -> CellCounts {
  CellCounts {
    readings: plus(@readings, more.readings),
    empty: plus(@empty, more.empty),
    text: plus(@text, more.text),
  }
}

fn count_cells(column: Column, first: Size, end: Size) -> CellCounts {
  proved require first <= end, are_in_order(column.dropouts, end)
  claim never panics
  claim result.add_up_to(end - first) and result.readings == readings_in(column, first, end)

  var counts = CellCounts {}, row = first
  for dropout in column.dropouts {
    invariant first <= row <= end and counts.add_up_to(row - first)
    invariant counts.readings == readings_in(column, first, row)

    if dropout.end <= row { continue }
    start = max(dropout.start, row)
    proof a_run_adds(column, first, row, start)
    counts.readings += start - row
    if dropout.text.is_empty() or dropout.text == `""`.bytes {
      counts.empty += dropout.end - start
    } else {
      counts.text += dropout.end - start
    }

    row = dropout.end
  }

  proof a_run_adds(column, first, row, end)
  counts.readings += end - row
  counts
}

proof fn a_run_adds(column: Column, first: Int, start: Int, end: Int) {
  require first <= start <= end, every row in start..end { not is_in_dropout(column.dropouts, row) }
  decreases end - start
  claim readings_in(column, first, end) == readings_in(column, first, start) + end - start

  if start < end { a_run_adds(column, first, start, end - 1) }
}

// As CSV, each column's name, kind and counts. A last line counts even without its ending.
pub fn Census.finish(take self, notations: [Notation], names: [Text]) -> Text {
  proved require names.size == notations.size == @columns.size
  claim never panics except [plus]
  claim terminates

  var census = self, text = "name,kind,readings,empty,text\n"
  census.add_text_lines(Int(census.is_mid_line))
  for channel, counts in census.columns {
    kind = if counts.readings == 0 {
      "text"
    } else if notations[channel].spelling.form.is_dated {
      "time"
    } else {
      "number"
    }

    cells: [Text; 5] = [
      names[channel],
      kind,
      "{counts.readings}",
      "{counts.empty}",
      "{counts.text}",
    ]
    csv.add_exact_row(edit text, cells, ',', :lf)
  }

  text
}
