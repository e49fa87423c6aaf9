// Finds the same stretches as `switches.cheapest_stretches`, by running its Viterbi algorithm on
// many lanes side by side.
//
// The algorithm works back from the last row, so a lane needs the regrets at the start of the next.
// Each lane first guesses that they're zero, and is then run again from the right ones. Regrets
// soon forget where they began, so that can stop once it meets the regrets that it had before.
part proofs/routing

import ./grid { Grid }
import ./lanes { Band, Square, Tile, Vector, lane_count, tile_steps }
import ./pricing { Pricer, Strip, strip_steps, tile_strips }
import ./row_prices { price_table }
import ./switches {
  PredictorCount, PredictorId, RowPrices, Stretch, are_cheapest, covers, follow_regrets,
  follows_regrets, is_best, is_worth_leaving, max_predictors, price_at, regret, stretch_price,
}

// Regrets can last through many lanes where predictors cost the same, as they may while a truck is
// parked. After this many runs it's quicker to take the rows one at a time.
const max_runs = 4

// The bands run on separate cores.
pub fn cheapest_stretches(grid: Grid, pricer: Pricer, band_count: Size) -> List<Stretch> {
  require 1 <= pricer.count() <= max_predictors, band_count > 0
  spec prices = price_table(grid, pricer.predictors)
  claim are_cheapest(prices, pricer.count(), result)
  claim if plain_stretches(grid, pricer) returns plain { result == plain }

  stretches: List<Stretch> = if grid.rows == 0 {
    []
  } else if pricer.count() == 1 {
    [Stretch { start: 0, end: grid.rows, predictor: 0 }]
  } else {
    settled_stretches(grid, pricer, band_count) else plain_stretches(grid, pricer)
  }

  proof switches.following_regrets_is_cheapest(prices, pricer.count(), stretches)
  prove every plain: List<Stretch> {
    if follow_regrets(prices, pricer.count(), plain) { stretches == plain }
  } by {
    switches.following_regrets_leaves_no_choice(prices, pricer.count(), stretches, plain)
  }

  stretches
}

pub fn plain_stretches(grid: Grid, pricer: Pricer) -> List<Stretch> {
  require 1 <= pricer.count() <= max_predictors
  claim follow_regrets(price_table(grid, pricer.predictors), pricer.count(), result)

  switches.cheapest_stretches(pricer.price_rows(grid), pricer.count())
}

fn settled_stretches(grid: Grid, pricer: Pricer, band_count: Size) -> List<Stretch>? {
  require 1 <= pricer.count() <= max_predictors, grid.rows > 0
  spec problem = problem_of(grid, pricer)
  claim if result is some(stretches) { follow_regrets(problem.prices, problem.count, stretches) }

  bands = lanes.bands(grid.rows, band_count)
  var routes = bands.map(band => Route { band })
  for _ in 0..max_runs {
    // What earlier runs found stays sound, so a route that isn't stale needn't run again.
    invariant every i, route in routes { route.band == bands[i] and route.is_sound(problem) }

    routes.parallel_each((at, edit route) => {
      invariant every i in 0..at { routes[i].is_current(problem) }

      if route.is_stale { route.run(grid, pricer) }
    })

    var after = no_regrets
    proof nothing_is_regretted_at_the_end(problem, bands[bands.size - 1].row(lane_count, 0))
    for at in reverse 0..routes.size {
      invariant every i, route in routes { route.band == bands[i] and route.is_sound(problem) }
      invariant if every i in at..routes.size { not routes[i].is_stale } {
        are_right(after, 0, problem, if at == 0 { 0 } else { bands[at - 1].row(lane_count, 0) })
          and every i in at..routes.size { routes[i].has_right_choices(problem) }
      }

      routes[at].end_with(after, proof_only(problem))
      after = routes[at].marks[0]
    }

    if routes.all(route => not route.is_stale) {
      return follow(routes, grid.rows, proof_only(problem))
    }
  }

  none
}

// For each predictor and lane, 16 times the regret, plus the predictor's number. So the least of
// them also says which predictor is the best, and of equals that's the first.
type Regrets = Square

const no_regrets: Regrets = first_regrets()

fn first_regrets() -> Regrets {
  var regrets = [[i32(0); lane_count]; max_predictors]
  for id, edit own in regrets { own.fill(i32(id)) }
  regrets
}

type Route {
  band: Band,
  ends: Regrets = no_regrets,  // The regrets that are taken to follow each lane.
  is_stale: Bool = true,       // Whether those have changed since the last run.
  marks: List<Regrets> = [],   // The regrets at the start of each tile.

  // For each row, a bit for each predictor that's worth leaving, and above those the best one.
  choices: List<i32> = [],
}

// `after` is the regrets at the start of the next band.
fn Route.end_with(edit self, after: Regrets, problem: ProofOnly<Problem>) {
  proved require @is_current(problem)
  claim @band == old @band and @is_sound(problem) and @marks.size > 0
  claim if not @is_stale and are_right(after, 0, problem, @band.row(lane_count, 0)) {
    are_right(@marks[0], 0, problem, @band.start) and @has_right_choices(problem)
  }

  ends = shifted(@marks[0], after)
  (@is_stale, @ends) = (ends != @ends, ends)
  proof if not @is_stale and are_right(after, 0, problem, @band.row(lane_count, 0)) {
    settled_route_is_right(self, after, problem)
  }
}

// Each lane ends where the next one starts.
inline fn shifted(starts: Regrets, after: Regrets) -> Regrets {
  claim are_joined(result, starts, after)

  var ends = no_regrets
  for id in 0..max_predictors {
    for lane in 0..lane_count - 1 { ends[id][lane] = starts[id][lane + 1] }
    ends[id][lane_count - 1] = after[id][0]
  }

  ends
}

// More than any row costs, for the predictors that there aren't.
const out_of_reach: i32 = 1 << 24

fn Route.run(edit self, grid: Grid, pricer: Pricer) {
  require 1 <= pricer.count() <= max_predictors
  spec problem = problem_of(grid, pricer)
  spec was_sound = (old self).is_sound(problem)
  claim @band == old @band and if was_sound { @is_current(problem) }

  is_first = @marks.is_empty()
  @marks.grow_to(@band.tiles, no_regrets)
  @choices.grow_to(@band.rows(), 0)

  var tile = Tile.new(grid), regrets = @ends
  var prices = List.filled(max_predictors, [[out_of_reach; lane_count]; strip_steps])
  var choices = [[i32(0); lane_count]; tile_steps]
  for number in reverse 0..@band.tiles {
    invariant if was_sound {
      @has_room()
        and regrets == @before_tile(number)
        and (every done in number..@band.tiles { @has_sound_tile(done, problem) })
        and (is_first or every earlier in 0..number - 1 { @has_sound_tile(earlier, problem) })
    }

    spec was = self
    tile.load(grid, @band, number)
    step_back_tile(tile, pricer, proof_only(@band), number, edit prices, edit regrets, edit choices)
    store_by_row(choices, @band, number, edit @choices)
    has_met = not is_first and @marks[number] == regrets
    @marks[number] = regrets
    prove if was_sound { @has_sound_tile(number, problem) }

    // A new mark can only spoil the tile before it, and doesn't if it's the same as the old one.
    prove every other in 0..@band.tiles {
      if was_sound
          and other != number
          and (other != number - 1 or has_met)
          and was.has_sound_tile(other, problem) {
        @has_sound_tile(other, problem)
      }
    }

    if has_met { return }
  }
}

inline fn step_back_tile(
  tile: Tile,
  pricer: Pricer,
  band: ProofOnly<Band>,
  _number: Size,
  edit prices: [Strip],
  edit regrets: Regrets,
  edit choices: [Vector; tile_steps],
) {
  require 1 <= pricer.count() <= max_predictors
  spec problem = problem_of(tile.grid, pricer)
  proved require tile.is_loaded() and are_out_of_reach(prices, problem.count)
  proved require every lane in 0..lane_count {
    tile.starts[lane] == min(band.row(lane, _number), tile.grid.rows)
  }

  claim are_out_of_reach(prices, problem.count)
  claim every lane in 0..lane_count {
    is_sound_run(old regrets, regrets, choices, 0, lane, problem, band.row(lane, _number))
  }

  for strip in reverse 0..tile_strips {
    invariant are_out_of_reach(prices, problem.count)
    invariant every lane in 0..lane_count {
      is_sound_run(
        old regrets,
        regrets,
        choices,
        strip * strip_steps,
        lane,
        problem,
        band.row(lane, _number),
      )
    }

    first = strip * strip_steps
    pricer.price(tile, strip, edit prices)
    spec start = Start { band, tile: _number, step: first }

    step_back(
      prices,
      proof_only(problem),
      proof_only(start),
      edit regrets,
      edit choices[first..first + strip_steps],
    )
  }
}

simd fn step_back(
  prices: [Strip],
  problem: ProofOnly<Problem>,
  start: ProofOnly<Start>,
  edit regrets: Regrets,
  edit choices: [Vector],
) {
  require prices.size == max_predictors, choices.size <= strip_steps
  proved require every lane in 0..lane_count {
    every step in 0..strip_steps {
      are_prices(prices, step, lane, problem, start.row(lane) + step)
    }
  }

  claim every lane in 0..lane_count {
    is_sound_run(old regrets, regrets, choices, 0, lane, problem, start.row(lane))
  }

  var ahead = [[i32(0); lane_count]; max_predictors]
  for id in 0..max_predictors { ahead[id] = regrets[id] }
  for step in reverse 0..choices.size {
    invariant every lane in 0..lane_count {
      is_sound_run(regrets, ahead, choices, step, lane, problem, start.row(lane))
    }

    spec before = ahead
    add_prices(prices, step, edit ahead)
    spec totals = ahead
    least = least_of(ahead)
    choice = choose(least, edit ahead)
    prove every lane in 0..lane_count {
      if are_right(before, lane, problem, start.row(lane) + step + 1) {
        are_right(ahead, lane, problem, start.row(lane) + step)
          and is_choice(choice[lane], problem, start.row(lane) + step)
      }
    } by {
      if are_right(before, lane, problem, start.row(lane) + step + 1) {
        totals_are_right(before, prices, step, totals, lane, problem, start.row(lane) + step)
        step_is_right(
          totals,
          least[lane],
          ahead,
          choice[lane],
          lane,
          problem,
          start.row(lane) + step,
        )
      }
    }

    choices[step] = choice
  }

  for id in 0..max_predictors { regrets[id] = ahead[id] }
}

inline fn add_prices(prices: [Strip], step: Int, edit ahead: Regrets) {
  require prices.size == max_predictors, 0 <= step < strip_steps
  claim every lane in 0..lane_count { are_totals(ahead, old ahead, prices, step, lane) }

  for id in 0..max_predictors {
    for k in 0..lane_count { ahead[id][k] = ahead[id][k] +% (prices[id][step][k] <<% 4) }
  }
}

// Turns totals into regrets.
inline fn choose(least: Vector, edit ahead: Regrets) -> Vector {
  claim every lane in 0..lane_count {
    is_chosen(result[lane], ahead, old ahead, least[lane], lane, max_predictors)
  }

  var choice = [i32(0); lane_count]
  for k in 0..lane_count { choice[k] = (least[k] & 15) << 16 }
  for id in 0..max_predictors {
    invariant every later in id..max_predictors { ahead[later] == (old ahead)[later] }
    invariant every lane in 0..lane_count {
      is_chosen(choice[lane], ahead, old ahead, least[lane], lane, id)
    }

    limit = i32(16 * stretch_price + id)
    spec before = ahead
    spec earlier = choice
    for k in 0..lane_count {
      behind = ahead[id][k] -% (least[k] & ~15)
      choice[k] = if behind >= limit { choice[k] | i32(1 << id) } else { choice[k] }
      ahead[id][k] = min(behind, limit)
    }

    prove every lane in 0..lane_count {
      is_chosen(choice[lane], ahead, old ahead, least[lane], lane, id + 1)
    } by {
      prove is_chosen(earlier[lane], before, old ahead, least[lane], lane, id)
      setting_a_bit_keeps_the_rest(earlier[lane], id)
    }
  }

  choice
}

// Four minimums at a time don't wait for each other.
inline fn least_of(totals: Regrets) -> Vector {
  claim every lane in 0..lane_count { is_least(result[lane], totals, lane) }

  var least = [[i32(0); lane_count]; 4], all = [i32(0); lane_count]
  for i in 0..4 {
    for k in 0..lane_count {
      least[i][k] =
        min(min(totals[i][k], totals[i + 4][k]), min(totals[i + 8][k], totals[i + 12][k]))
    }
  }

  for k in 0..lane_count {
    all[k] = min(min(least[0][k], least[1][k]), min(least[2][k], least[3][k]))
  }

  all
}

simd fn store_by_row(steps: [Vector; tile_steps], band: Band, tile: Size, edit rows: [i32]) {
  require tile < band.tiles, rows.size == band.rows()
  claim every lane in 0..lane_count {
    every other in 0..band.tiles {
      every step in 0..tile_steps {
        choice_at(rows, band, lane, other, step)
          == if other == tile {
            steps[step][lane]
          } else {
            choice_at(old rows, band, lane, other, step)
          }
      }
    }
  }

  lane_rows = band.lane_rows()
  for half in 0..2 {
    invariant is_stored(rows, old rows, steps, band, tile, half, 0)

    var square = [[i32(0); lane_count]; lane_count]
    for step in 0..lane_count { square[step] = steps[half * lane_count + step] }
    turned = lanes.transposed(square)
    for lane in 0..lane_count {
      invariant is_stored(rows, old rows, steps, band, tile, half, lane)

      start = lane * lane_rows + tile * tile_steps + half * lane_count
      edit own = rows[start..][..lane_count]
      for k in 0..lane_count { own[k] = turned[lane][k] }
    }
  }
}

// Keeps each predictor until that would cost as much as switching to the best one.
simd fn follow(routes: [Route], rows: Size, problem: ProofOnly<Problem>) -> List<Stretch> {
  proved require rows == problem.prices.size > 0
    and lanes.cover(routes.map(route => route.band), rows)
  proved require every route in routes { route.has_right_choices(problem) }
  claim follow_regrets(problem.prices, problem.count, result)

  spec bands = routes.map(route => route.band)
  var stretches = List<Stretch>(), start: Size = 0, current = best(routes[0].choices[0])
  for i, route in routes {
    invariant has_followed(
      stretches,
      start,
      current,
      problem,
      if i == 0 { 0 } else { min(bands[i - 1].row(lane_count, 0), rows) },
    )

    var rest = route.choices.first_items(rows - route.band.start), row = route.band.start
    while rest.find_where(choice => leaves(choice, current)) is some(at) {
      invariant row + rest.size == min(route.band.row(lane_count, 0), rows)
      invariant every ahead, choice in rest { is_choice(choice, problem, row + ahead) }
      invariant has_followed(stretches, start, current, problem, row)

      prove every kept in row..row + at {
        not is_worth_leaving(problem.prices, problem.count, kept, current)
      }

      stretches.push(Stretch { start, end: row + at, predictor: current })
      (start, current) = (row + at, best(rest[at]))
      (rest, row) = (rest[at + 1..], row + at + 1)
    }
  }

  stretches.push(Stretch { start, end: rows, predictor: current })
  stretches
}

inline fn leaves(choice: i32, id: Int) -> Bool { (choice >> id) & 1 != 0 }

inline fn best(choice: i32) -> PredictorId { u8(choice >> 16) }
