import random
import ./logs
import ./sheet { Layout }

fn grid_of(log: [u8]) -> Grid {
  sheet = Layout.guess(log).parse(log)
  Grid.of(sheet.rows, sheet.columns)
}

fn exact_predictions(log: [u8], channel: Int) -> Int {
  grid = grid_of(log)
  all = [Span { start: 0, end: grid.rows }]
  count_tokens(grid, fit_predictor(grid, all).channels[channel].formula, channel, all)[0]
}

test "a fixed ratio is predicted exactly, however large the levels are" {
  var rng = random.new(1), log = "", speed = each(0, 1_000_000_000_000)
  for _ in 0..3000 {
    speed += rng.between(-20, 20)
    log.add("{speed},{37 * speed + 1}\n")
  }

  expect exact_predictions(log, 1) == 3000
}

test "a few wild readings don't spoil the fit" {
  var rng = random.new(1), log = "", speed = 500
  for row in 0..1000 {
    speed += rng.between(-20, 20)
    log.add("{if row % 200 == 100 { 65535 } else { speed }},{3 * speed + 1}\n")
  }

  // Each of the five spoils its own row and the next.
  expect exact_predictions(log, 1) == 990
}

test "a clock needs no terms" {
  grid = grid_of(List.filled_by(500, row => "{1_800_000_000_001 + 100 * row}\n").join(""))
  expect fit_predictor(grid, [Span { start: 3, end: 500 }]).channels[0].formula
    == Formula { bias: 100 }
}

test "any rows give a predictor that reads only what the decoder knows" (seed: Int, rows: u8) {
  var rng = random.new(seed)
  sheet = logs.wild_layout().parse(logs.wild(edit rng, rows))
  fitted = fit_predictor(Grid.of(sheet.rows, sheet.columns), [Span { start: 0, end: sheet.rows }])
  for channel, model in fitted.channels {
    expect model.formula.terms.all(
      term => term.source.input != :change or term.source.channel < channel
    )
  }
}
