import random
import ./logs
import ./plain

fn expect_levels_back(seed: Int, rows: Size, keeps_dropouts: Bool) {
  var rng = random.new(seed)
  log = logs.wild(edit rng, rows)
  sheet = logs.wild_layout().parse(if keeps_dropouts { log } else { logs.without_dropouts(log) })
  predictors = List.filled_by(3, _ => logs.wild_predictor(edit rng))
  var stretches = List<Stretch>(), errors = copy sheet, start: Size = 0
  while start < rows {
    end = min(start + 1 + rng.below(1 << rng.below(10)), rows)
    stretches.push(Stretch { start, end, predictor: u8(rng.below(3)) })
    start = end
  }

  for channel, edit column in errors.columns {
    for stretch in stretches {
      formula = predictors[stretch.predictor].channels[channel].formula
      for row in stretch.start..stretch.end {
        column.levels[row] = i32(plain.error(sheet, formula, channel, row))
      }
    }

    for dropout in column.dropouts { column.levels[dropout.start..dropout.end].fill(0) }
  }

  restore(edit errors, predictors.map(predictor => Recipe.of(predictor)), stretches)
  expect errors == sheet
}

test "the plain version's errors give the levels back" (seed: Int, rows: u8, drops: Bool) {
  expect_levels_back(seed, Int(rows) % 30, drops)
}

test "they do so across tiles" {
  expect_levels_back(each(0..5), each(256, 257, 700), each(false, true))
}
