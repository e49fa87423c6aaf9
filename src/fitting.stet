// Fits one predictor to some rows of a grid. Floats are used only here, to choose integers. A poor
// choice would make the file larger, but can't make it wrong.
import ./error_code { Code }
import ./gram
import ./grid { Grid }
import ./predictor { ChannelModel, Formula, Input, Predictor, Shift, Source, Term, max_terms }
import ./regression { Fit, Weighting }
import ./span { Span }
import ./token_counts { count_tokens }

// A formula's few weights are well settled by this many rows, so any more are thinned out.
const enough_rows = 2048

pub fn fit_predictor(grid: Grid, spans: [Span]) -> Predictor {
  rows = thinned_rows(spans)
  values = gather(grid, rows)
  dropouts = grid.cells[grid.dropouts_at()..]
  var gaps = List<Size>()
  for at, row in rows {
    if dropouts[row] != 0 { gaps.push(at) }
  }

  // A source that never varies explains nothing, and makes no row odd.
  sources = List
    .filled_by(grid.channels, channel => channel)
    .flat_map(channel => Input.all.map(input => Source { channel, input }))
    .filter(source => varies(column_of(values, source, rows.size)))
  typicality = Weighting.of(
    typical_weights(sources.map(source => column_of(values, source, rows.size)), rows.size)
  )

  var channels = List<ChannelModel>(), scratch = gram.Scratch.new()
  for channel in 0..grid.channels {
    known = sources.filter(source => source.is_known_for(channel))
    columns = known.map(source => column_of(values, source, rows.size))
    target = column_of(values, Source { channel, input: :change }, rows.size)
    weighting = typicality.without(gaps.filter(at => (dropouts[rows[at]] >> channel) & 1 == 1))
    formula = to_formula(regression.fit(columns, target, weighting, max_terms, edit scratch), known)
    channels.push(ChannelModel {
      formula,
      code: Code.fit(count_tokens(grid, formula, channel, spans)),
    })
  }

  Predictor { channels }
}

// Picks evenly spaced rows from the spans, ending with their last.
fn thinned_rows(spans: [Span]) -> List<Size> {
  total = spans.sum(span => span.end - span.start)
  var rows = List<Size>(), passed = 0
  rows.reserve_exact(min(total, enough_rows))
  for span in spans {
    if total <= enough_rows {
      for row in span.start..span.end { rows.push(row) }
      continue
    }

    size = span.end - span.start
    for pick in rows.size + 1..=(passed + size) * enough_rows / total {
      rows.push(span.start + (pick * total).ceil_div(enough_rows) - 1 - passed)
    }

    passed += size
  }

  rows
}

// A column starts on a vector's boundary. The extra vector keeps columns from sharing cache sets.
fn column_room(rows: Size) -> Size { rows.round_up(16) + 8 }

fn column_of(values: [F64], source: Source, rows: Size) -> [F64] {
  values[(4 * source.channel + Int(source.input)) * column_room(rows)..][..rows]
}

// Returns a column for each source, with what it holds at each of the rows.
fn gather(grid: Grid, rows: [Size]) -> List<F64> {
  room = column_room(rows.size)
  var values = List.filled(4 * grid.channels * room, 0.0)
  var levels = List.filled(4 * rows.size.round_up(16), i32(0))
  for channel in 0..grid.channels {
    gather_levels(grid.cells[grid.plane_at(channel) - 3..], rows, edit levels)
    split_levels(levels, room, edit values.chunk(channel, 4 * room))
  }

  values
}

// A row's sources all follow from four levels in a row.
simd fn gather_levels(cells: [i32], rows: [Size], edit levels: [i32]) {
  require levels.size >= 4 * rows.size

  for at, row in rows {
    var four = [i32(0); 4]
    own = cells[row..row + 4]
    for k in 0..4 { four[k] = own[k] }
    for k in 0..4 { levels[4 * at + k] = four[k] }
  }
}

// The columns are in the order of `Input`'s cases.
simd fn split_levels(levels: [i32], room: Size, edit columns: [F64]) {
  for group in 0..levels.size / 64 {
    own = levels.chunk(group, 64)
    var lagged = [[i32(0); 16]; 4], inputs = [[i32(0); 16]; 4]
    for lag in 0..4 {
      for k in 0..16 { lagged[lag][k] = own[4 * k + 3 - lag] }
    }

    for lag in 0..3 {
      for k in 0..16 { inputs[lag][k] = lagged[lag][k] -% lagged[lag + 1][k] }
    }

    inputs[3] = lagged[1]
    for input in 0..4 {
      edit column = columns[input * room + 16 * group..][..16]
      for k in 0..16 { column[k] = F64(inputs[input][k]) }
    }
  }
}

simd fn varies(column: [F64]) -> Bool { column.any(value => value != column[0]) }

// Least squares would bend a formula to fit one wild row, such as the jump after a dropout. So a
// row counts for less, the further that its values are outside their usual range.
simd fn typical_weights(columns: [[F64]], rows: Size) -> List<F64> {
  var oddness = List.filled(rows, 0.0)
  for column in columns {
    (low, middle, high) = usual_range(column)
    scale = 1.0 / (high - low + 2.0)
    for row, value in column[..rows] { oddness[row] += ((value - middle) * scale).powi(4) }
  }

  oddness.map(odd => 1.0 / (1.0 + odd / 256.0))
}

// The 5th, 21st and 37th lowest of 41 evenly spaced values, which are whole numbers of 32 bits.
simd fn usual_range(column: [F64]) -> (F64, F64, F64) {
  var values = [i32.max_value(); 48], below = [i32(0); 48]
  for i in 0..41 {
    values[i] = i32(column[i * column.size / 41].to_int() else panic("it's whole"))
  }

  for i in 0..41 {
    for k in 0..48 {
      below[k] = if values[i] < values[k] { below[k] +% 1 } else { below[k] }
    }
  }

  (ranked(values, below, 4), ranked(values, below, 20), ranked(values, below, 36))
}

// The highest value that has at most this many below it.
inline fn ranked(values: [i32; 48], below: [i32; 48], rank: i32) -> F64 {
  var highest = i32.min_value()
  for k in 0..48 {
    highest = max(highest, if below[k] <= rank { values[k] } else { i32.min_value() })
  }

  F64(highest)
}

fn to_formula(fit: Fit, sources: [Source]) -> Formula {
  shift = choose_shift(fit)
  scale = F64(1 << shift)

  // The half makes the shift round to the nearest. The whole part of each mean is taken off in
  // wrapping integers, as the decoder will add it, since that product may be too long for a float.
  var terms = List<Term>(), offset = (fit.target_mean + 0.5) * scale, whole_parts = i32(0)
  for chosen in fit.chosen {
    weight = nearest_i32(chosen.coefficient * scale)
    whole = nearest_i32(chosen.mean)
    offset -= F64(weight) * (chosen.mean - F64(whole))
    whole_parts = whole_parts +% weight *% whole
    terms.push(Term { source: sources[chosen.column], weight })
  }

  Formula { terms, bias: nearest_i32(offset.floor()) -% whole_parts, shift }
}

// Enough fraction bits that rounding the weights hardly moves a prediction, but not so many that a
// weight, or a prediction far larger than usual, overflows 32 bits.
fn choose_shift(fit: Fit) -> Shift {
  widest = fit.chosen.map(chosen => chosen.spread).max() else return 0
  var largest = fit.target_mean.abs() + 256.0 * (fit.target_spread + 1.0)
  for chosen in fit.chosen { largest = max(largest, chosen.coefficient.abs()) }
  min((widest + 1.0).log2() + 7.0, 31.0 - largest.log2()).floor().to_int_clamped(0, 31)
}

fn nearest_i32(number: F64) -> i32 {
  i32(number.round().to_int_clamped(i32.min_value(), i32.max_value()))
}
