// Describes a packed log for a person: the relationships that were found, and where each holds.
import ./archive { Archive }
import ./notation { Notation }
import ./predictor { Formula, Source }
import ./switches { Stretch }

// Each predictor's formulas, in the log's own units and without their constants.
pub fn predictors(packed: Archive) -> Text {
  proved require packed.is_sound()
  claim never panics except [plus]
  claim terminates

  stretches = packed.blocks.flat_map(block => copy block.stretches)
  rows = rows_in(stretches)
  var text = "{rows.with_noun("row", "rows")}, "
  text.add("{packed.predictors.size.with_noun("predictor", "predictors")}, ")
  text.add("{stretches.size.with_noun("stretch", "stretches")}\n")

  names = channel_names(packed)
  for id, predictor in packed.predictors {
    own = stretches.filter(stretch => stretch.predictor == id)
    own_rows = rows_in(own)
    text.add("\npredictor {id + 1}: {own_rows.with_noun("row", "rows")} in ")
    text.add("{own.size.with_noun("stretch", "stretches")}\n")
    for channel, model in predictor.channels {
      sum = formula_text(model.formula, channel, names, packed.layout.notations)
      text.add("  d({names[channel]}) ~ {sum}\n")
    }
  }

  text
}

fn rows_in(stretches: [Stretch]) -> Int {
  var rows = 0
  for stretch in stretches { rows = plus(rows, stretch.end - stretch.start) }
  rows
}

fn plus(count: Int, more: Int) -> Int {
  count.checked_add(more) else panic("no file that fits in memory has 2^63 lines")
}

// As CSV, the line of the log at which each stretch starts, and its predictor.
pub fn switches(packed: Archive) -> Text {
  claim never panics except [plus]
  claim terminates

  var text = "line,predictor\n", lines_before = 0
  for block in packed.blocks {
    asides = block.outline.asides
    var next = 0
    for stretch in block.stretches {
      while asides.get(next) is some(aside) and aside.row <= stretch.start {
        lines_before = plus(lines_before, line_count(aside.text))
        next += 1
      }

      text.add("{plus(lines_before, stretch.start + 1)},{stretch.predictor + 1}\n")
    }

    for aside in asides[next..] { lines_before = plus(lines_before, line_count(aside.text)) }
    lines_before = plus(lines_before, block.outline.rows)
  }

  text
}

fn line_count(text: [u8]) -> Int { text.count(byte => byte == '\n') }

fn channel_names(packed: Archive) -> List<Text> {
  proved require packed.is_sound()
  claim never panics
  claim result.size == packed.layout.notations.size

  List.filled_by(packed.layout.notations.size, channel => {
    heading(packed, channel) else "column{channel + 1}"
  })
}

// The text of a column's first cell, if it's a name that's safe to print.
fn heading(packed: Archive, channel: Int) -> Text? {
  first = try (try packed.blocks.first()).outline.columns[channel].dropouts.first()
  name = try first.text.utf8()
  if first.start > 0 or name.is_empty() or name.chars.any(c => c.is_unsafe_to_print()) {
    return none
  }

  name
}

fn formula_text(formula: Formula, channel: Int, names: [Text], notations: [Notation]) -> Text {
  proved require 0 <= channel < notations.size == names.size, formula.fits(names.size)
  claim never panics

  if formula.terms.is_empty() { return "constant" }

  var text = ""
  for term in formula.terms {
    scale =
      unit(notations[channel]) / unit(notations[term.source.channel]) / F64(1 << formula.shift)
    sign = if term.weight < 0 { "-" } else { "+" }
    if not text.is_empty() { text.add(" {sign} ") } else if term.weight < 0 { text.add(sign) }
    text.add("{(F64(term.weight).abs() * scale).to_fixed(3)} {source_text(term.source, names)}")
  }

  text
}

// What a reading of 1 stands for.
fn unit(notation: Notation) -> F64 { F64(notation.step) / F64(10.pow(notation.places)) }

fn source_text(source: Source, names: [Text]) -> Text {
  name = names[source.channel]
  match source.input {
    :change => "d({name})"
    :last_change | :earlier_change => "d({name})[-{source.input.lag}]"
    :last_level => "{name}[-1]"
  }
}
