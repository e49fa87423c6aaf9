import random
import ./logs { guessed_grid }
import ./truck { Truck }

fn path_for(grid: Grid, predictors: [Predictor]) -> List<u8> {
  prices = Pricer.new(predictors).price_rows(grid)
  switches.cheapest_path(prices, predictors.size).map(id => u8(id))
}

test "three exact ratios are found, and every switch is on the right row" {
  var rng = random.new(each(1..4)), log = "", speed = 0, rpm = 0, gears = List<Int>()
  for stretch in 0..12 {
    for _ in 0..200 + rng.below(200) {
      change = rng.between(1, 20) * if rng.chance(0.5) { 1 } else { -1 }
      speed += change
      rpm += [30, 11, 4][stretch % 3] * change
      log.add("{speed},{rpm}\n")
      gears.push(stretch % 3)
    }
  }

  grid = guessed_grid(log)
  predictors = train(grid, 1)
  expect predictors.size == 3
  expect path_for(grid, predictors).chunks_by(id => id).map(run => run.size)
    == gears.chunks_by(gear => gear).map(run => run.size)
}

test "noise with no structure gets one predictor" {
  var rng = random.new(1)
  log = List.filled_by(3000, _ => "{rng.below(100)},{rng.below(100)}\n").join("")
  expect train(guessed_grid(log), 1).size == 1
}

test "noisy gears are told apart" {
  var rng = random.new(each(1..4)), log = "", speed = 5000, gears = List<Int>()
  for stretch in 0..24 {
    for _ in 0..300 + rng.below(300) {
      speed += rng.between(-30, 30)
      log.add("{speed},{speed * [46, 33, 24, 18][stretch % 4] / 100 + rng.between(-2, 2)}\n")
      gears.push(stretch % 4)
    }
  }

  grid = guessed_grid(log)
  var counts = [[0; 4]; max_predictors]
  for row, id in path_for(grid, train(grid, 1)) { counts[id][gears[row]] += 1 }

  // A row's predictor gives its gear away, 99 times in 100.
  expect 100 * counts.sum(by_gear => by_gear.max() else 0) >= 99 * gears.size
}

fn total_price(grid: Grid, predictors: [Predictor]) -> Int {
  prices = Pricer.new(predictors).price_rows(grid)
  path = path_for(grid, predictors)
  List.filled_by(grid.rows, row => Int(prices[row][path[row]])).sum()
    + path.chunks_by(id => id).size * switches.stretch_price
}

// The pedal matters as much as the gear does, so the best predictors aren't simply one for each
// gear.
test "on a simulated drive, training beats being told the gears" {
  var rig = Truck.new(1), log = "", by_gear = List.filled(9, List<Span>())
  for row in 0..12_000 {
    log.add(rig.next_line())
    by_gear[rig.engaged_gear() else 8].push(Span { start: row, end: row + 1 })
  }

  grid = guessed_grid(log)
  trained = total_price(grid, train(grid, 1))
  expect trained < total_price(grid, refit(grid, by_gear))
  expect 100 * trained < 90 * total_price(grid, refit(grid, [[Span { start: 0, end: grid.rows }]]))
}
