// Describes a packed log for a person: the relationships that were found, and where each holds. It
// takes the blocks one at a time, in order, and keeps none.
import ./block { Block }
import ./file_format { Head }
import ./notation { Notation }
import ./predictor { Formula, Source }
import ./sheet { Column }
import ./spelling { unquoted }
import ./strays
import ./switches { max_predictors }

// What's been seen of a file's blocks so far.
pub type Summary {
  all: Usage = Usage {},
  by_predictor: [Usage; max_predictors] = [Usage {}; max_predictors],
  names: List<Text> = [],  // Of the channels, from the first block.
}

data Usage { rows: Int = 0, stretches: Int = 0 }

pub fn Summary.new() -> Summary { Summary {} }

pub fn Summary.add(edit self, block: Block, notations: [Notation]) {
  proved require block.outline.columns.size == notations.size
  claim never panics except [plus]
  claim terminates

  if @names.is_empty() { @names = names_in(block, notations) }
  for stretch in block.stretches {
    @all.add(stretch.end - stretch.start)
    @by_predictor[stretch.predictor].add(stretch.end - stretch.start)
  }
}

fn Usage.add(edit self, rows: Int) {
  (@rows, @stretches) = (plus(@rows, rows), plus(@stretches, 1))
}

fn Usage.rows_text(self) -> Text { @rows.with_noun("row", "rows") }
fn Usage.stretches_text(self) -> Text { @stretches.with_noun("stretch", "stretches") }

// Each predictor's formulas, in the log's own units and without their constants.
pub fn Summary.predictors(self, head: Head) -> Text {
  proved require head.is_sound()
  claim never panics
  claim terminates

  count = head.predictors.size.with_noun("predictor", "predictors")
  var text = "{@all.rows_text()}, {count}, {@all.stretches_text()}\n"
  notations = head.layout.notations
  names =
    List.filled_by(notations.size, channel => copy @names.get(channel) else default_name(channel))
  for id, predictor in head.predictors {
    own = @by_predictor[id]
    text.add("\npredictor {id + 1}: {own.rows_text()} in {own.stretches_text()}\n")
    for channel, model in predictor.channels {
      sum = formula_text(model.formula, channel, names, notations)
      text.add("  d({names[channel]}) ~ {sum}\n")
    }
  }

  text
}

pub fn plus(count: Int, more: Int) -> Int {
  count.checked_add(more) else panic("no file that fits on a disk has 2^63 lines")
}

pub const switches_header = "line,predictor\n"

// As CSV, the line of the log at which each of the block's stretches starts, and its predictor.
// It adds the block's lines to `lines_before`.
pub fn switches(block: Block, edit lines_before: Int) -> Text {
  claim never panics except [plus]
  claim terminates

  asides = block.outline.asides
  var text = "", next = 0
  for stretch in block.stretches {
    while asides.get(next) is some(aside) and aside.row <= stretch.start {
      lines_before = plus(lines_before, line_count(aside.text))
      next += 1
    }

    text.add("{plus(lines_before, stretch.start + 1)},{stretch.predictor + 1}\n")
  }

  for aside in asides[next..] { lines_before = plus(lines_before, line_count(aside.text)) }
  lines_before = plus(lines_before, block.outline.rows)
  text
}

pub fn line_count(text: [u8]) -> Size { text.count(byte => byte == '\n') }

// What the channels are called, going by a file's first block.
pub fn names_in(block: Block, notations: [Notation]) -> List<Text> {
  proved require block.outline.columns.size == notations.size

  columns = block.outline.columns
  List.filled_by(
    columns.size,
    channel => heading(columns[channel], notations[channel]) else default_name(channel),
  )
}

pub fn default_name(channel: Size) -> Text { "column{channel + 1}" }

// Spreadsheets start a file with this, even before a quote.
const byte_order_mark = "\u{feff}"

// The text of a column's first cell, without quotes around it, if it's a name that's safe to print.
fn heading(column: Column, notation: Notation) -> Text? {
  first = try column.dropouts.first()
  if first.start > 0 or strays.starts_with_stray(column, notation) { return none }

  cell = first.text.strip_prefix(byte_order_mark) else first.text[..]
  name = try (unquoted(cell) else cell).utf8()
  if name.is_empty() or name.chars.any(c => c.is_unsafe_to_print()) { none } else { name }
}

fn formula_text(formula: Formula, channel: Int, names: [Text], notations: [Notation]) -> Text {
  proved require 0 <= channel < notations.size == names.size, formula.fits(names.size)
  claim never panics

  if formula.terms.is_empty() { return "constant" }

  var text = ""
  for term in formula.terms {
    scale =
      unit(notations[channel]) / unit(notations[term.source.channel]) / F64(1 << formula.shift)
    sign = if term.weight < 0 { "-" } else { "+" }
    if not text.is_empty() { text.add(" {sign} ") } else if term.weight < 0 { text.add(sign) }
    text.add("{(F64(term.weight).abs() * scale).to_fixed(3)} {source_text(term.source, names)}")
  }

  text
}

// What a reading of 1 stands for.
fn unit(notation: Notation) -> F64 { F64(notation.step) / F64(10.pow(notation.places)) }

fn source_text(source: Source, names: [Text]) -> Text {
  name = names[source.channel]
  match source.input {
    :change => "d({name})"
    :last_change | :earlier_change => "d({name})[-{source.input.lag}]"
    :last_level => "{name}[-1]"
  }
}
