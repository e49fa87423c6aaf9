// Fits one predictor to some rows of a grid. Floats are used only here, to choose integers. A poor
// choice would make the file larger, but can't make it wrong.
import ./error_code { Code, Counts, escape }
import ./grid { Grid, batch_rows }
import ./predictor { ChannelModel, Formula, Input, Predictor, Shift, Source, Term, max_terms }
import ./regression { Fit }

// A formula's few weights are well settled by this many rows, so any more are thinned out.
const enough_rows = 2048

pub data Span { start: Size, end: Size }

pub fn fit_predictor(grid: Grid, spans: [Span]) -> Predictor {
  rows = thinned_rows(spans)
  sources = List
    .filled_by(grid.channels, channel => channel)
    .flat_map(channel => Input.all.map(input => Source { channel, input }))
  columns = sources.map(source => gather(grid, source, rows))
  typicality = typical_weights(columns, rows.size)

  var channels = List<ChannelModel>()
  for channel in 0..grid.channels {
    known = List.filled_by(sources.size, i => i).filter(i => sources[i].is_known_for(channel))
    weights = List.filled_by(rows.size, i => if grid.has_reading(channel, rows[i]) {
      typicality[i]
    } else {
      0.0
    })

    target = gather(grid, Source { channel, input: :change }, rows)
    fit = regression.fit(known.map(i => columns[i][..]), target, weights, max_terms)
    formula = to_formula(fit, known.map(i => sources[i]))
    channels.push(ChannelModel {
      formula,
      code: Code.fit(count_tokens(grid, formula, channel, spans)),
    })
  }

  Predictor { channels }
}

fn thinned_rows(spans: [Span]) -> List<Size> {
  total = spans.sum(span => span.end - span.start)
  var rows = List<Size>(), credit = 0
  for span in spans {
    for row in span.start..span.end {
      credit += min(enough_rows, total)
      if credit >= total {
        credit -= total
        rows.push(row)
      }
    }
  }

  rows
}

fn gather(grid: Grid, source: Source, rows: [Size]) -> List<F64> {
  rows.map(row => F64(grid.value(source, row)))
}

// Least squares would bend a formula to fit one wild row, such as the jump after a dropout. So a
// row counts for less, the further that its values are outside their usual range.
simd fn typical_weights(columns: [List<F64>], rows: Size) -> List<F64> {
  var oddness = List.filled(rows, 0.0)
  if rows == 0 { return oddness }
  for column in columns {
    sorted = List.filled_by(41, i => column[i * rows / 41]).sorted_by(value => value)
    middle = sorted[20]
    scale = 1.0 / (sorted[36] - sorted[4] + 2.0)
    for row, value in column[..rows] { oddness[row] += ((value - middle) * scale).powi(4) }
  }

  oddness.map(odd => 1.0 / (1.0 + odd / 256.0))
}

fn to_formula(fit: Fit, sources: [Source]) -> Formula {
  shift = choose_shift(fit)
  scale = F64(1 << shift)

  // The half makes the shift round to the nearest. The whole part of each mean is taken off in
  // wrapping integers, as the decoder will add it, since that product may be too long for a float.
  var terms = List<Term>(), offset = (fit.target_mean + 0.5) * scale, whole_parts = i32(0)
  for chosen in fit.chosen {
    weight = nearest_i32(chosen.coefficient * scale)
    whole = nearest_i32(chosen.mean)
    offset -= F64(weight) * (chosen.mean - F64(whole))
    whole_parts = whole_parts +% weight *% whole
    terms.push(Term { source: sources[chosen.column], weight })
  }

  Formula { terms, bias: nearest_i32(offset.floor()) -% whole_parts, shift }
}

// Enough fraction bits that rounding the weights hardly moves a prediction, but not so many that a
// weight, or a prediction far larger than usual, overflows 32 bits.
fn choose_shift(fit: Fit) -> Shift {
  widest = fit.chosen.map(chosen => chosen.spread).max() else return 0
  var largest = fit.target_mean.abs() + 256.0 * (fit.target_spread + 1.0)
  for chosen in fit.chosen { largest = max(largest, chosen.coefficient.abs()) }
  min((widest + 1.0).log2() + 7.0, 31.0 - largest.log2()).floor().to_int_clamped(0, 31)
}

fn nearest_i32(number: F64) -> i32 {
  i32(number.round().to_int_clamped(i32.min_value(), i32.max_value()))
}

simd fn count_tokens(grid: Grid, formula: Formula, channel: Int, spans: [Span]) -> Counts {
  stencil = grid.stencil(formula, channel)
  var counts = [0; escape + 1]
  for span in spans {
    for start in span.start..span.end by batch_rows {
      errors = grid.errors(stencil, start)
      for k in 0..min(span.end - start, batch_rows) {
        token = error_code.token_of(error_code.fold(errors[k]))
        counts[token] += Int(grid.has_reading(channel, start + k))
      }
    }
  }

  counts
}
