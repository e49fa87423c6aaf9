import random
import ./logs
import ./plain

test "runs and stretches cost what their rows do in the plain version" {
  var rng = random.new(1), stretches = List<Stretch>(), start: Size = 0
  sheet = logs.wild_layout().parse(logs.wild(edit rng, each(1, 32, 33, 512, 1100)))
  predictors = List.filled_by(2, _ => logs.wild_predictor(edit rng))
  rows = predictors.map(own => List.filled_by(sheet.rows, row => plain.row_price(sheet, own, row)))
  while start < sheet.rows {
    end = min(start + 1 + rng.below(1 << rng.below(9)), sheet.rows)
    stretches.push(Stretch { start, end, predictor: 0 })
    start = end
  }

  (grid, pricer) = (Grid.of(sheet.rows, sheet.columns), Pricer.new(predictors))
  for band_count in [1, 4] {
    expect of_runs(grid, pricer, band_count)
      == rows.map(own => own.chunks(32).map(run => run.sum()))
    expect of_stretches(grid, pricer, stretches, band_count)
      == rows.map(own => stretches.map(stretch => own[stretch.start..stretch.end].sum()))
  }
}
