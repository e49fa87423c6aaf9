import random
import ./logs { guessed_grid }
import ./plain

fn exact_predictions(log: [u8], channel: Int) -> Int {
  grid = guessed_grid(log)
  all = [Span { start: 0, end: grid.rows }]
  count_tokens(grid, fit_predictor(grid, all).channels[channel].formula, channel, all)[0]
}

test "a fixed ratio is predicted exactly, however large the levels are" {
  var rng = random.new(1), log = "", speed = each(0, 1_000_000_000_000)
  for _ in 0..3000 {
    speed += rng.between(-20, 20)
    log.add("{speed},{37 * speed + 1}\n")
  }

  expect exact_predictions(log, 1) == 3000
}

test "a few wild readings don't spoil the fit" {
  var rng = random.new(1), log = "", speed = 500
  for row in 0..1000 {
    speed += rng.between(-20, 20)
    log.add("{if row % 200 == 100 { 65535 } else { speed }},{3 * speed + 1}\n")
  }

  // Each of the five spoils its own row and the next.
  expect exact_predictions(log, 1) == 990
}

test "a clock needs no terms" {
  grid = guessed_grid(List.filled_by(500, row => "{1_800_000_000_001 + 100 * row}\n").join(""))
  expect fit_predictor(grid, [Span { start: 3, end: 500 }]).channels[0].formula
    == Formula { bias: 100 }
}

test "any rows give a predictor that reads only what the decoder knows" (seed: Int, rows: u8) {
  var rng = random.new(seed)
  sheet = logs.wild_layout().parse(logs.wild(edit rng, rows))
  fitted = fit_predictor(Grid.of(sheet.rows, sheet.columns), [Span { start: 0, end: sheet.rows }])
  for channel, model in fitted.channels {
    expect model.formula.terms.all(
      term => term.source.input != :change or term.source.channel < channel
    )
  }
}

// Goes through every row, and keeps one each time that it has earned enough credit.
fn plain_thinned_rows(spans: [Span]) -> List<Size> {
  total = spans.sum(span => span.end - span.start)
  var rows = List<Size>(), credit = 0
  for span in spans {
    for row in span.start..span.end {
      credit += min(enough_rows, total)
      if credit >= total {
        credit -= total
        rows.push(row)
      }
    }
  }

  rows
}

test "rows are thinned as the plain version would" (sizes: [u8; 12], scale: u8) {
  var spans = List<Span>(), start: Size = 0
  for size in sizes {
    spans.push(Span { start, end: start + Int(size) * (1 + Int(scale) % 5) })
    start += 2000
  }

  expect thinned_rows(spans) == plain_thinned_rows(spans)
}

test "each source's column holds the plain version's values" {
  var rng = random.new(1)
  sheet = logs.wild_layout().parse(logs.wild(edit rng, 60))
  rows: List<Size> = List.filled_by(each(0, 1, 16, 30), i => 2 * i)
  values = gather(Grid.of(sheet.rows, sheet.columns), rows)
  source = Source { channel: each(0..3), input: each(Input.all) }
  expect column_of(values, source, rows.size)
    == rows.map(row => F64(i32.wrap(plain.value(sheet, source, row))))
}

test "the usual range is what sorting gives" (drawn: List<i32>, first: i32, is_tied: Bool) {
  column = ([first] + drawn).map(value => F64(if is_tied { value % 3 } else { value }))
  sorted = List.filled_by(41, i => column[i * column.size / 41]).sorted_by(value => value)
  expect usual_range(column) == (sorted[4], sorted[20], sorted[36])
}
