// Finds the same stretches as `switches.cheapest_stretches`, by running its Viterbi algorithm on
// many lanes side by side.
//
// The algorithm works back from the last row, so a lane needs the regrets at the start of the next.
// Each lane first guesses that they're zero, and is then run again from the right ones. Regrets
// soon forget where they began, so that can stop once it meets the regrets that it had before.
import ./grid { Grid }
import ./lanes { Band, Square, Tile, Vector, lane_count, tile_steps }
import ./pricing { Pricer, Strip, strip_steps, tile_strips }
import ./switches { PredictorId, Stretch, max_predictors, stretch_price }

// Regrets can last through many lanes where predictors cost the same, as they may while a truck is
// parked. After this many runs it's quicker to take the rows one at a time.
const max_runs = 4

// The bands run on separate cores.
pub fn cheapest_stretches(grid: Grid, pricer: Pricer, band_count: Size) -> List<Stretch> {
  require 1 <= pricer.count() <= max_predictors, band_count > 0
  tested claim result == plain_stretches(grid, pricer)

  if grid.rows == 0 { return [] }
  if pricer.count() == 1 { return [Stretch { start: 0, end: grid.rows, predictor: 0 }] }
  settled_stretches(grid, pricer, band_count) else plain_stretches(grid, pricer)
}

// These are proved to be the cheapest.
pub fn plain_stretches(grid: Grid, pricer: Pricer) -> List<Stretch> {
  switches.cheapest_stretches(pricer.price_rows(grid), pricer.count())
}

fn settled_stretches(grid: Grid, pricer: Pricer, band_count: Size) -> List<Stretch>? {
  var routes = lanes.bands(grid.rows, band_count).map(band => Route { band })
  for _ in 0..max_runs {
    routes.parallel_each((_, edit route) => {
      if route.is_stale { route.run(grid, pricer) }
    })

    var after = no_regrets
    for edit route in reverse routes {
      route.end_with(after)
      after = route.marks[0]
    }

    if routes.all(route => not route.is_stale) { return follow(routes, grid.rows) }
  }

  none
}

// For each predictor and lane, 16 times the regret, plus the predictor's number. So the least of
// them also says which predictor is the best, and of equals that's the first.
type Regrets = Square

const no_regrets: Regrets = first_regrets()

fn first_regrets() -> Regrets {
  var regrets = [[i32(0); lane_count]; max_predictors]
  for id, edit own in regrets { own.fill(i32(id)) }
  regrets
}

type Route {
  band: Band,
  ends: Regrets = no_regrets,  // The regrets that are taken to follow each lane.
  is_stale: Bool = true,       // Whether those have changed since the last run.
  marks: List<Regrets> = [],   // The regrets at the start of each tile.

  // For each row, a bit for each predictor that's worth leaving, and above those the best one.
  choices: List<i32> = [],
}

// `after` is the regrets at the start of the next band.
fn Route.end_with(edit self, after: Regrets) {
  var ends = no_regrets
  for id, edit own in ends {
    own[..lane_count - 1].copy_from(@marks[0][id][1..])
    own[lane_count - 1] = after[id][0]
  }

  (@is_stale, @ends) = (ends != @ends, ends)
}

// More than any row costs, for the predictors that there aren't.
const out_of_reach: i32 = 1 << 24

fn Route.run(edit self, grid: Grid, pricer: Pricer) {
  is_first = @marks.is_empty()
  @marks.grow_to(@band.tiles, no_regrets)
  @choices.grow_to(@band.rows(), 0)

  var tile = Tile.new(grid), regrets = @ends
  var prices = List.filled(max_predictors, [[out_of_reach; lane_count]; strip_steps])
  var choices = [[i32(0); lane_count]; tile_steps]
  for number in reverse 0..@band.tiles {
    tile.load(grid, @band, number)
    for strip in reverse 0..tile_strips {
      pricer.price(tile, strip, edit prices)
      step_back(prices, edit regrets, edit choices.chunk(strip, strip_steps))
    }

    store_by_row(choices, @band.lane_rows(), edit @choices[number * tile_steps..])
    if not is_first and @marks[number] == regrets { return }
    @marks[number] = regrets
  }
}

// No total wraps, since a price is at most 2^24 and a regret is less.
simd fn step_back(prices: [Strip], edit regrets: Regrets, edit choices: [Vector]) {
  require prices.size == max_predictors, choices.size <= strip_steps

  var ahead = [[i32(0); lane_count]; max_predictors]
  for id in 0..max_predictors { ahead[id] = regrets[id] }
  for step in reverse 0..choices.size {
    for id in 0..max_predictors {
      for k in 0..lane_count { ahead[id][k] = ahead[id][k] +% (prices[id][step][k] <<% 4) }
    }

    least = least_of(ahead)
    var choice = [i32(0); lane_count]
    for k in 0..lane_count { choice[k] = (least[k] & 15) << 16 }
    for id in 0..max_predictors {
      limit = i32(16 * stretch_price + id)
      for k in 0..lane_count {
        regret = ahead[id][k] -% (least[k] & ~15)
        choice[k] = if regret >= limit { choice[k] | i32(1 << id) } else { choice[k] }
        ahead[id][k] = min(regret, limit)
      }
    }

    choices[step] = choice
  }

  for id in 0..max_predictors { regrets[id] = ahead[id] }
}

// Four minimums at a time don't wait for each other.
inline fn least_of(totals: Regrets) -> Vector {
  var least = [[i32(0); lane_count]; 4], all = [i32(0); lane_count]
  for i in 0..4 {
    for k in 0..lane_count {
      least[i][k] =
        min(min(totals[i][k], totals[i + 4][k]), min(totals[i + 8][k], totals[i + 12][k]))
    }
  }

  for k in 0..lane_count {
    all[k] = min(min(least[0][k], least[1][k]), min(least[2][k], least[3][k]))
  }

  all
}

simd fn store_by_row(steps: [Vector; tile_steps], lane_rows: Size, edit rows: [i32]) {
  for half in 0..2 {
    var square = [[i32(0); lane_count]; lane_count]
    for step in 0..lane_count { square[step] = steps[half * lane_count + step] }
    turned = lanes.transposed(square)
    for lane in 0..lane_count {
      edit own = rows[lane * lane_rows + half * lane_count..][..lane_count]
      for k in 0..lane_count { own[k] = turned[lane][k] }
    }
  }
}

// Keeps each predictor until that would cost as much as switching to the best one.
simd fn follow(routes: [Route], rows: Size) -> List<Stretch> {
  var stretches = List<Stretch>(), start: Size = 0, current = best(routes[0].choices[0])
  for route in routes {
    var rest = route.choices.first_items(rows - route.band.start), row = route.band.start
    while rest.find_where(choice => (choice >> Int(current)) & 1 != 0) is some(at) {
      stretches.push(Stretch { start, end: row + at, predictor: current })
      (start, current) = (row + at, best(rest[at]))
      (rest, row) = (rest[at + 1..], row + at + 1)
    }
  }

  stretches.push(Stretch { start, end: rows, predictor: current })
  stretches
}

inline fn best(choice: i32) -> PredictorId { u8(choice >> 16) }
