// Describes a packed log's predictors for `show`, and its switches for `show --switches`. It takes
// the blocks one at a time, in order, and keeps none.
import ./block { Block }
import ./counting { line_count, plus }
import ./file_format { Head }
import ./notation { Notation }
import ./predictor { Formula, Source }
import ./switches { max_predictors }

// What's been seen of a file's blocks so far.
pub type Summary {
  all: Usage = Usage {},
  by_predictor: [Usage; max_predictors] = [Usage {}; max_predictors],
}

data Usage { rows: Int = 0, stretches: Int = 0 }

pub fn Summary.new() -> Summary { Summary {} }

pub fn Summary.add(edit self, block: Block) {
  claim never panics except [plus]
  claim terminates

  for stretch in block.stretches {
    @all.add(stretch.end - stretch.start)
    @by_predictor[stretch.predictor].add(stretch.end - stretch.start)
  }
}

fn Usage.add(edit self, rows: Int) {
  (@rows, @stretches) = (plus(@rows, rows), plus(@stretches, 1))
}

fn Usage.rows_text(self) -> Text { @rows.with_noun("row", "rows") }
fn Usage.stretches_text(self) -> Text { @stretches.with_noun("stretch", "stretches") }

// Each predictor's formulas, in the log's own units and without their constants.
pub fn Summary.predictors(self, head: Head, names: [Text]) -> Text {
  proved require head.is_sound(), names.size == head.layout.notations.size
  claim never panics
  claim terminates

  count = head.predictors.size.with_noun("predictor", "predictors")
  var text = "{@all.rows_text()}, {count}, {@all.stretches_text()}\n"
  for id, predictor in head.predictors {
    own = @by_predictor[id]
    text.add("\npredictor {id + 1}: {own.rows_text()} in {own.stretches_text()}\n")
    for channel, model in predictor.channels {
      sum = formula_text(model.formula, channel, names, head.layout.notations)
      text.add("  d({names[channel]}) ~ {sum}\n")
    }
  }

  text
}

pub const switches_header = "line,predictor\n"

// As CSV, the line of the log at which each of the block's stretches starts, and its predictor.
// It adds the block's lines to `lines_before`.
pub fn switches(block: Block, edit lines_before: Int) -> Text {
  claim never panics except [plus]
  claim terminates

  asides = block.outline.asides
  var text = "", next = 0
  for stretch in block.stretches {
    while asides.get(next) is some(aside) and aside.row <= stretch.start {
      lines_before = plus(lines_before, line_count(aside.text))
      next += 1
    }

    text.add("{plus(lines_before, stretch.start + 1)},{stretch.predictor + 1}\n")
  }

  for aside in asides[next..] { lines_before = plus(lines_before, line_count(aside.text)) }
  lines_before = plus(lines_before, block.outline.rows)
  text
}

fn formula_text(formula: Formula, channel: Int, names: [Text], notations: [Notation]) -> Text {
  proved require 0 <= channel < notations.size == names.size, formula.fits(names.size)
  claim never panics

  if formula.terms.is_empty() { return "constant" }

  var text = ""
  for term in formula.terms {
    scale =
      unit(notations[channel]) / unit(notations[term.source.channel]) / F64(1 << formula.shift)
    sign = if term.weight < 0 { "-" } else { "+" }
    if not text.is_empty() { text.add(" {sign} ") } else if term.weight < 0 { text.add(sign) }
    text.add("{(F64(term.weight).abs() * scale).to_fixed(3)} {source_text(term.source, names)}")
  }

  text
}

// What a reading of 1 stands for.
fn unit(notation: Notation) -> F64 { F64(notation.step) / F64(10.pow(notation.places)) }

fn source_text(source: Source, names: [Text]) -> Text {
  name = names[source.channel]
  match source.input {
    :change => "d({name})"
    :last_change | :earlier_change => "d({name})[-{source.input.lag}]"
    :last_level => "{name}[-1]"
  }
}
