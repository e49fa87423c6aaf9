import random
import ./error_code { Code, Share }
import ./logs
import ./predictor { ChannelModel, Formula, Predictor }
import ./training

// It expects no change, and gives that this many slots.
fn still(share: Int) -> Predictor {
  code = Code.of([Share(u16(share)), 40, 40]) else panic("they fit")
  Predictor { channels: List.filled(3, ChannelModel { formula: Formula {}, code }) }
}

test "wild rows get the plain version's stretches" (seed: Int, rows: u8, extra: u8) {
  var rng = random.new(seed)
  grid = logs.grid_of(logs.wild_layout(), logs.wild(edit rng, rows))
  pricer = Pricer.new(List.filled_by(1 + Int(extra) % 16, _ => logs.wild_predictor(edit rng)))
  expect cheapest_stretches(grid, pricer, 1 + rng.below(2)) == plain_stretches(grid, pricer)
}

test "lanes settle on the plain version's stretches, across tiles and bands, even with ties" {
  var rng = random.new(each(0..3)), log = "", level = 0
  for row in 0..each(512, 2049, 4000) {
    if rng.chance([0.02, 0.3, 0.6][row / 70 % 3]) { level += rng.between(-1, 1) }
    log.add("{level},{level},{level}\n")
  }

  grid = logs.grid_of(logs.wild_layout(), log)
  pricer = Pricer.new([3900, 900, 2000, 900, 3900].map(share => still(share)))
  expect settled_stretches(grid, pricer, each(1, 4)) == plain_stretches(grid, pricer)
}

test "a drive's lanes settle" {
  grid = logs.guessed_grid(logs.drive(6000, 2))
  pricer = Pricer.new(training.train(grid, 1))
  expect settled_stretches(grid, pricer, 1) == plain_stretches(grid, pricer)
}

test "regrets that last through every lane still give the plain version's stretches" {
  grid = logs.grid_of(logs.wild_layout(), "0,0,0\n".repeat(1000))
  pricer = Pricer.new([still(4000), still(4003)])
  expect settled_stretches(grid, pricer, 1) is none
  expect cheapest_stretches(grid, pricer, 1) == [Stretch { start: 0, end: 1000, predictor: 1 }]
}
