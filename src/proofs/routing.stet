// Why the lanes find the right regrets. A run from a guess proves only that if the guess was right,
// so is all that follows from it. Once each lane's guess is what the next lane found, they're all
// right, back from the last lane, which ends past the last row.
part of routing

spec data Problem { prices: List<RowPrices>, count: PredictorCount }

spec fn problem_of(grid: Grid, pricer: Pricer) -> Problem {
  require 1 <= pricer.count() <= max_predictors

  Problem { prices: price_table(grid, pricer.predictors), count: pricer.count() }
}

// Where some steps start in each lane.
spec data Start { band: Band, tile: Size, step: Size }

spec fn Start.row(self, lane: Int) -> Int { @band.row(lane, @tile) + @step }

// Whether a lane has this row's regrets. The predictors that there aren't need only stay small.
spec fn are_right(regrets: Regrets, lane: Int, problem: Problem, row: Int) -> Bool {
  0 <= lane < lane_count and every id in 0..max_predictors {
    if id < problem.count {
      regrets[id][lane] == 16 * regret(problem.prices, problem.count, row, id) + id
    } else {
      0 <= regrets[id][lane] <= 16 * stretch_price + id
    }
  }
}

spec fn is_choice(choice: i32, problem: Problem, row: Int) -> Bool {
  is_best(problem.prices, problem.count, row, choice >> 16) and every id in 0..problem.count {
    leaves(choice, id) == is_worth_leaving(problem.prices, problem.count, row, id)
  }
}

proof fn nothing_is_regretted_at_the_end(problem: Problem, row: Int) {
  require row >= problem.prices.size
  claim are_right(no_regrets, 0, problem, row)
}

// ## One step of one lane

spec fn are_out_of_reach(prices: [Strip], count: PredictorCount) -> Bool {
  prices.size == max_predictors and every id in count..max_predictors {
    prices[id] == [[out_of_reach; lane_count]; strip_steps]
  }
}

spec fn are_prices(prices: [Strip], step: Int, lane: Int, problem: Problem, row: Int) -> Bool {
  prices.size == max_predictors
    and 0 <= step < strip_steps
    and 0 <= lane < lane_count
    and row >= 0
    and every id in 0..max_predictors {
      if id < problem.count {
        prices[id][step][lane] == price_at(problem.prices, row, id) <= 1 << 21
      } else {
        prices[id][step][lane] == out_of_reach
      }
    }
}

spec fn are_totals(totals: Regrets, ahead: Regrets, prices: [Strip], step: Int, lane: Int) -> Bool {
  prices.size == max_predictors
    and 0 <= step < strip_steps
    and 0 <= lane < lane_count
    and every id in 0..max_predictors {
      totals[id][lane] == ahead[id][lane] +% (prices[id][step][lane] <<% 4)
    }
}

// No total wraps, and the predictors that there aren't are far behind the rest.
spec fn are_right_totals(totals: Regrets, lane: Int, problem: Problem, row: Int) -> Bool {
  0 <= lane < lane_count and row >= 0 and every id in 0..max_predictors {
    if id < problem.count {
      totals[id][lane] == 16 * switches.total(problem.prices, problem.count, row, id) + id
        and 0 <= totals[id][lane] < 1 << 26
    } else {
      1 << 28 <= totals[id][lane] < 1 << 29
    }
  }
}

proof fn totals_are_right(
  ahead: Regrets,
  prices: [Strip],
  step: Int,
  totals: Regrets,
  lane: Int,
  problem: Problem,
  row: Int,
) {
  require are_right(ahead, lane, problem, row + 1), are_prices(prices, step, lane, problem, row)
  require are_totals(totals, ahead, prices, step, lane)
  claim are_right_totals(totals, lane, problem, row)
}

spec fn is_least(least: i32, totals: Regrets, lane: Int) -> Bool {
  0 <= lane < lane_count
    and (every id in 0..max_predictors { least <= totals[id][lane] })
    and any id in 0..max_predictors { least == totals[id][lane] }
}

// What `choose` has done for the first `done` predictors.
spec fn is_chosen(
  choice: i32,
  regrets: Regrets,
  totals: Regrets,
  least: i32,
  lane: Int,
  done: Int,
) -> Bool {
  0 <= lane < lane_count and choice >> 16 == least & 15 and every id in 0..max_predictors {
    behind = totals[id][lane] -% (least & ~15)
    leaves(choice, id) == (id < done and behind >= 16 * stretch_price + id)
      and (id >= done or regrets[id][lane] == min(Int(behind), 16 * stretch_price + id))
  }
}

proof fn setting_a_bit_keeps_the_rest(choice: i32, id: Int) {
  require 0 <= id < max_predictors
  claim (choice | i32(1 << id)) >> 16 == choice >> 16
  claim every other in 0..max_predictors {
    leaves(choice | i32(1 << id), other) == (other == id or leaves(choice, other))
  }
}

proof fn step_is_right(
  totals: Regrets,
  least: i32,
  regrets: Regrets,
  choice: i32,
  lane: Int,
  problem: Problem,
  row: Int,
) {
  require are_right_totals(totals, lane, problem, row), is_least(least, totals, lane)
  require is_chosen(choice, regrets, totals, least, lane, max_predictors)
  claim are_right(regrets, lane, problem, row) and is_choice(choice, problem, row)

  (prices, count) = (problem.prices, problem.count)
  switches.regrets_follow_from_totals(prices, count, row)

  // The least total's low four bits are the first of the best predictors.
  prove least & ~15 == 16 * switches.least(prices, count, row)
    and is_best(prices, count, row, least & 15)
}

// ## Many steps

// If `after` is right for where the steps end, `before` and the choices are from the step `first`
// on.
spec fn is_sound_run(
  after: Regrets,
  before: Regrets,
  choices: [Vector],
  first: Int,
  lane: Int,
  problem: Problem,
  row: Int,
) -> Bool {
  0 <= first
    and if are_right(after, lane, problem, row + choices.size) {
      are_right(before, lane, problem, row + first) and every step in first..choices.size {
        is_choice(choices[step][lane], problem, row + step)
      }
    }
}

spec fn choice_at(choices: [i32], band: Band, lane: Int, tile: Int, step: Int) -> i32 {
  choices.get(band.row(lane, tile) - band.start + step) else 0
}

// Whether a tile has been stored as far as this half of this lane, and nothing else has changed.
spec fn is_stored(
  rows: [i32],
  before: [i32],
  steps: [Vector; tile_steps],
  band: Band,
  tile: Int,
  half: Int,
  next: Int,
) -> Bool {
  every lane in 0..lane_count {
    every other in 0..band.tiles {
      every step in 0..tile_steps {
        is_new = other == tile and step < (half + Int(lane < next)) * lane_count
        choice_at(rows, band, lane, other, step)
          == if is_new { steps[step][lane] } else { choice_at(before, band, lane, other, step) }
      }
    }
  }
}

// ## A route

spec fn Route.has_room(self) -> Bool {
  @marks.size == @band.tiles > 0 and @choices.size == lane_count * @band.tiles * tile_steps
}

spec fn Route.before_tile(self, tile: Int) -> Regrets { @marks.get(tile) else @ends }

spec fn Route.has_right_tile(self, lane: Int, tile: Int, problem: Problem) -> Bool {
  every step in 0..tile_steps {
    is_choice(choice_at(@choices, @band, lane, tile, step), problem, @band.row(lane, tile) + step)
  }
}

spec fn Route.has_sound_tile(self, tile: Int, problem: Problem) -> Bool {
  every lane in 0..lane_count {
    if are_right(@before_tile(tile + 1), lane, problem, @band.row(lane, tile + 1)) {
      are_right(@before_tile(tile), lane, problem, @band.row(lane, tile))
        and @has_right_tile(lane, tile, problem)
    }
  }
}

// Whether all of it follows from `ends`.
spec fn Route.is_current(self, problem: Problem) -> Bool {
  @has_room() and every tile in 0..@band.tiles { @has_sound_tile(tile, problem) }
}

// A stale route's last tile may follow from other ends.
spec fn Route.is_sound(self, problem: Problem) -> Bool {
  if @marks.is_empty() {
    @is_stale and @choices.is_empty() and @band.tiles > 0
  } else {
    @has_room() and every tile in 0..@band.tiles - Int(@is_stale) { @has_sound_tile(tile, problem) }
  }
}

spec fn Route.has_right_choices(self, problem: Problem) -> Bool {
  @has_room() and every at, choice in @choices { is_choice(choice, problem, @band.start + at) }
}

spec fn are_joined(ends: Regrets, starts: Regrets, after: Regrets) -> Bool {
  every id in 0..max_predictors {
    ends[id][lane_count - 1] == after[id][0]
      and every lane in 0..lane_count - 1 { ends[id][lane] == starts[id][lane + 1] }
  }
}

proof fn marks_are_right(route: Route, after: Regrets, problem: Problem, lane: Int, tile: Int) {
  require route.is_current(problem), are_joined(route.ends, route.marks[0], after)
  require are_right(after, 0, problem, route.band.row(lane_count, 0))
  require 0 <= lane < lane_count, 0 <= tile <= route.band.tiles
  decreases (lane_count - lane, route.band.tiles - tile)
  claim are_right(route.before_tile(tile), lane, problem, route.band.row(lane, tile))

  if tile < route.band.tiles {
    marks_are_right(route, after, problem, lane, tile + 1)
  } else {
    if lane + 1 < lane_count { marks_are_right(route, after, problem, lane + 1, 0) }
  }
}

proof fn settled_route_is_right(route: Route, after: Regrets, problem: Problem) {
  require route.is_current(problem), are_joined(route.ends, route.marks[0], after)
  require are_right(after, 0, problem, route.band.row(lane_count, 0))
  claim are_right(route.marks[0], 0, problem, route.band.start) and route.has_right_choices(problem)

  marks_are_right(route, after, problem, 0, 0)
  prove every at, choice in route.choices { is_choice(choice, problem, route.band.start + at) } by {
    lane = at / tile_steps / route.band.tiles
    tile = at / tile_steps % route.band.tiles
    prove 0 <= lane < lane_count
      and route.band.row(lane, tile) + at % tile_steps == route.band.start + at
  }
}

// Whether the stretches, and the one that began at `start`, have followed the regrets up to this
// row.
spec fn has_followed(
  stretches: [Stretch],
  start: Int,
  current: Int,
  problem: Problem,
  row: Int,
) -> Bool {
  covers(stretches, start, problem.count)
    and (every stretch in stretches { follows_regrets(problem.prices, problem.count, stretch) })
    and (start < row or start == row == 0)
    and is_best(problem.prices, problem.count, start, current)
    and every kept in start..row {
      not is_worth_leaving(problem.prices, problem.count, kept, current)
    }
}
