// Finds the cheapest sequence of switches among predictors, by the Viterbi algorithm.
//
// A path names a predictor for each row. It costs what each row costs under its predictor, plus a
// fixed price for each stretch, which is a run of rows that have the same predictor.

pub const max_predictors = 16

// Prices count in these fractions of a bit.
pub const price_per_bit = 1024

// The file spends exactly this many bits on each stretch, however many predictors there are. So
// leaving out an unused predictor changes no price.
pub const stretch_bits = 13
pub const stretch_price = stretch_bits * price_per_bit

pub type PredictorId = u8 where it < max_predictors
pub type PredictorCount = Int where 1 <= it <= max_predictors
pub type Price = i32 where 0 <= it <= 1 << 30

// What one row costs under each predictor.
pub type RowPrices = [Price; max_predictors]

// For each predictor, how much more the rest of the rows cost if we arrive with it than if we
// arrive with the best one. That's never more than the price of switching to the best one.
type Regrets = [Regret; max_predictors]
type Regret = u16 where it <= stretch_price

// What the first n rows of a path cost.
pub spec fn path_price(prices: [RowPrices], path: [PredictorId], n: Int) -> Int {
  if n <= 0 or n > prices.size or n > path.size { return 0 }
  starts_stretch = n == 1 or path[n - 1] != path[n - 2]
  path_price(prices, path, n - 1)
    + Int(prices[n - 1][path[n - 1]])
    + (if starts_stretch { stretch_price } else { 0 })
}

// Whether the path gives each of the rows one of the first `count` predictors.
pub spec fn is_path(path: [PredictorId], rows: Int, count: Int) -> Bool {
  path.size == rows and every id in path { id < count }
}

// Whether no other path through the same rows and predictors costs less.
pub spec fn is_cheapest(prices: [RowPrices], count: Int, path: [PredictorId]) -> Bool {
  is_path(path, prices.size, count) and every other: List<PredictorId> {
    if is_path(other, prices.size, count) {
      path_price(prices, path, prices.size) <= path_price(prices, other, prices.size)
    }
  }
}

pub fn cheapest_path(prices: [RowPrices], count: PredictorCount) -> List<PredictorId> {
  claim is_cheapest(prices, count, result)

  regrets = all_regrets(prices, count)
  path = follow(regrets, count)
  prove every other: List<PredictorId> {
    if is_path(other, prices.size, count) {
      path_price(prices, path, prices.size) <= path_price(prices, other, prices.size)
    }
  } by {
    if is_path(other, prices.size, count) and prices.size > 0 {
      never_behind(prices, count, regrets, path, other, prices.size)
    }
  }

  path
}

// Works back from the last row. The result has one more item, for the end, where nothing is left.
simd fn all_regrets(prices: [RowPrices], count: PredictorCount) -> List<Regrets> {
  claim are_regrets(prices, count, result)

  var ahead: Regrets = [0; max_predictors]
  var regrets = List.filled(prices.size + 1, ahead)
  for row in reverse 0..prices.size {
    invariant regrets.size == prices.size + 1 and ahead == regrets[row]

    // The regrets that are done follow from the next row's, which is all that the proof needs.
    invariant every later in row..prices.size {
      is_step(prices[later], count, regrets[later + 1], regrets[later])
    }

    ahead = step_back(prices[row], count, ahead)
    regrets[row] = ahead
  }

  regrets
}

inline fn step_back(prices: RowPrices, count: PredictorCount, ahead: Regrets) -> Regrets {
  claim is_step(prices, count, ahead, result)

  var totals = [i32(0); max_predictors], least = i32.max_value()
  for id in 0..max_predictors {
    totals[id] = if id < count { prices[id] + i32(ahead[id]) } else { i32.max_value() }
  }

  for id in 0..max_predictors { least = min(least, totals[id]) }

  var regrets: Regrets = [0; max_predictors]
  for id in 0..max_predictors { regrets[id] = u16(min(totals[id] - least, stretch_price)) }
  regrets
}

// Keeps each predictor until that would cost as much as switching to the best one.
fn follow(regrets: [Regrets], count: PredictorCount) -> List<PredictorId> {
  proved require regrets.size >= 1
  proved require every row in 0..regrets.size - 1 { has_best(regrets[row], count) }
  claim is_path(result, regrets.size - 1, count)
  claim every row in 0..result.size { follows(regrets, result, row) }

  var path = List<PredictorId>(), current: PredictorId = 0
  for row in 0..regrets.size - 1 {
    invariant row == 0 or current == path[row - 1]

    if row == 0 or regrets[row][current] == stretch_price { current = best(regrets[row], count) }
    path.push(current)
  }

  path
}

fn best(regrets: Regrets, count: PredictorCount) -> PredictorId {
  proved require has_best(regrets, count)
  claim result < count and regrets[result] == 0

  u8(regrets[..count].find(0) else panic("some predictor is the best"))
}

pub data Stretch { start: Size, end: Size, predictor: PredictorId }

pub fn cheapest_stretches(prices: [RowPrices], count: PredictorCount) -> List<Stretch> {
  claim any path: List<PredictorId> {
    are_stretches_of(result, path, prices.size) and is_cheapest(prices, count, path)
  }

  stretches_of(cheapest_path(prices, count))
}

fn stretches_of(path: [PredictorId]) -> List<Stretch> {
  claim are_stretches_of(result, path, path.size)

  var stretches = List<Stretch>(), start: Size = 0
  for row, predictor in path {
    if row + 1 == path.size or path[row + 1] != predictor {
      stretches.push(Stretch { start, end: row + 1, predictor })
      start = row + 1
    }
  }

  stretches
}

// Whether the stretches cover the path's first n rows in order, and each is as long as it can be.
pub spec fn are_stretches_of(stretches: [Stretch], path: [PredictorId], n: Int) -> Bool {
  n == (stretches.last()?.end else 0) and every i, stretch in stretches {
    stretch.start == (if i == 0 { 0 } else { stretches[i - 1].end })
      and stretch.start < stretch.end <= path.size
      and (stretch.start == 0 or path[stretch.start] != path[stretch.start - 1])
      and every row in stretch.start..stretch.end { path[row] == stretch.predictor }
  }
}

// The rest of this file is only for the proof.

spec fn has_best(regrets: Regrets, count: PredictorCount) -> Bool {
  any id in 0..count { regrets[id] == 0 }
}

// The least that a row and those after it can cost, among the first `count` predictors.
spec fn least_total(prices: RowPrices, ahead: Regrets, count: Int) -> Int {
  if count <= 1 or count > max_predictors { return Int(prices[0]) + Int(ahead[0]) }
  min(least_total(prices, ahead, count - 1), Int(prices[count - 1]) + Int(ahead[count - 1]))
}

spec fn is_step(prices: RowPrices, count: PredictorCount, ahead: Regrets, here: Regrets) -> Bool {
  has_best(here, count) and every id in 0..count {
    Int(here[id])
      == min(Int(prices[id]) + Int(ahead[id]) - least_total(prices, ahead, count), stretch_price)
  }
}

spec fn are_regrets(prices: [RowPrices], count: PredictorCount, regrets: [Regrets]) -> Bool {
  regrets.size == prices.size + 1
    and (every id in 0..max_predictors { regrets[prices.size][id] == 0 })
    and (every row in 0..prices.size {
      is_step(prices[row], count, regrets[row + 1], regrets[row])
    })
}

spec fn follows(regrets: [Regrets], path: [PredictorId], row: Int) -> Bool {
  0 <= row < path.size
    and row < regrets.size
    and if row > 0 and regrets[row][path[row - 1]] < stretch_price {
      path[row] == path[row - 1]
    } else {
      regrets[row][path[row]] == 0
    }
}

// At every row, what our path has paid plus its regret is no more than any other path's.
proof fn never_behind(
  prices: [RowPrices],
  count: PredictorCount,
  regrets: [Regrets],
  ours: [PredictorId],
  other: [PredictorId],
  n: Int,
) {
  require 1 <= n <= prices.size, are_regrets(prices, count, regrets)
  require is_path(ours, prices.size, count), is_path(other, prices.size, count)
  require every row in 0..ours.size { follows(regrets, ours, row) }
  claim path_price(prices, ours, n) + Int(regrets[n][ours[n - 1]])
    <= path_price(prices, other, n) + Int(regrets[n][other[n - 1]])

  if n > 1 { never_behind(prices, count, regrets, ours, other, n - 1) }
}
