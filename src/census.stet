// Counts how each column's cells were packed. It takes the blocks one at a time, in order, and
// keeps none.
import csv
import ./block { Block }
import ./notation { Notation }
import ./report { line_count, plus }
import ./sheet { Column, Sheet, are_in_order, is_in_dropout }

pub data Counts { readings: Int = 0, empty: Int = 0, text: Int = 0 }

pub spec fn Counts.add_up_to(self, lines: Int) -> Bool {
  @readings >= 0 and @empty >= 0 and @text >= 0 and @readings + @empty + @text == lines
}

pub type Census {
  pub readonly columns: List<Counts>,
  pub readonly lines: Int = 0,
  is_mid_line: Bool = false,  // Whether a line has begun, and hasn't been counted.
  names: List<Text> = [],
}
  claim @lines >= 0 and every counts in @columns { counts.add_up_to(@lines) }

pub fn Census.new(channels: Size) -> Census { Census { columns: List.filled(channels, Counts {}) } }

pub fn Census.add(edit self, block: Block) {
  proved require block.outline.is_outline(@columns.size)
  claim never panics except [plus]
  claim terminates
  claim @columns.size == old @columns.size

  Sheet { rows, columns, asides } = block.outline
  if @names.is_empty() { @names = report.names_in(block) }

  // The end of a line that was too long for a block may look like a row.
  first = Int(@is_mid_line and rows > 0 and asides.first()?.row != 0)
  @add_rows(columns, first, rows)
  @add_text_lines(first)
  for aside in asides { @add_text_lines(line_count(aside.text)) }
  @is_mid_line = asides.last() is some(last) and last.row == rows and not last.text.ends_with("\n")
}

fn Census.add_rows(edit self, columns: [Column], first: Size, end: Size) {
  proved require columns.size == @columns.size,
    first <= end,
    every column in columns { are_in_order(column.dropouts, end) }
  claim @columns.size == old @columns.size

  @lines = plus(@lines, end - first)
  for channel, edit counts in @columns {
    more = count_cells(columns[channel], first, end)
    counts.readings += more.readings
    counts.empty += more.empty
    counts.text += more.text
  }
}

fn Census.add_text_lines(edit self, count: Size) {
  claim @columns.size == old @columns.size

  @lines = plus(@lines, count)
  for edit counts in @columns { counts.text += count }
}

fn count_cells(column: Column, first: Size, end: Size) -> Counts {
  proved require first <= end, are_in_order(column.dropouts, end)
  claim result.add_up_to(end - first)

  var counts = Counts {}, row = first
  for dropout in column.dropouts {
    if dropout.end <= row { continue }
    start = max(dropout.start, row)
    counts.readings += start - row
    if dropout.text.is_empty() or dropout.text == `""`.bytes {
      counts.empty += dropout.end - start
    } else {
      counts.text += dropout.end - start
    }

    row = dropout.end
  }

  counts.readings += end - row
  counts
}

// As CSV, each column's name, kind and counts. A last line counts even without its ending.
pub fn Census.finish(take self, notations: [Notation]) -> Text {
  proved require notations.size == @columns.size
  claim never panics except [plus]
  claim terminates

  var census = self, text = "name,kind,readings,empty,text\n"
  census.add_text_lines(Int(census.is_mid_line))
  for channel, counts in census.columns {
    name = copy census.names.get(channel) else report.default_name(channel)
    kind = if counts.readings == 0 {
      "text"
    } else if notations[channel].spelling.form.is_dated {
      "time"
    } else {
      "number"
    }

    cells: [Text; 5] = [name, kind, "{counts.readings}", "{counts.empty}", "{counts.text}"]
    csv.add_exact_row(edit text, cells, ',', :lf)
  }

  text
}
