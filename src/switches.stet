// Finds the cheapest sequence of switches among predictors, by the Viterbi algorithm.
//
// A stretch is a run of rows that have the same predictor. It costs what its rows cost under that
// predictor, plus a fixed price. A path names a predictor for each row.
part proofs/switches

pub const max_predictors = 16

// Prices count in these fractions of a bit.
pub const price_per_bit = 1024

// The file spends exactly this many bits on each stretch, however many predictors there are. So
// leaving out an unused predictor changes no price.
pub const stretch_bits = 13
pub const stretch_price = stretch_bits * price_per_bit

pub type PredictorId = u8 where it < max_predictors
pub type PredictorCount = Int where 1 <= it <= max_predictors
pub type Price = i32 where 0 <= it <= 1 << 30

// What one row costs under each predictor.
pub type RowPrices = [Price; max_predictors]

// For each predictor, how much more the rest of the rows cost if we arrive with it than if we
// arrive with the best one. That's never more than the price of switching to the best one.
type Regrets = [Regret; max_predictors]
type Regret = u16 where it <= stretch_price

pub data Stretch { start: Size, end: Size, predictor: PredictorId }

// Whether the stretches cover the rows in order, with only the first `count` predictors.
pub spec fn covers(stretches: [Stretch], rows: Int, count: Int) -> Bool {
  rows == (stretches.last()?.end else 0) and every i, stretch in stretches {
    stretch.start == (if i == 0 { 0 } else { stretches[i - 1].end })
      and stretch.start < stretch.end <= rows
      and stretch.predictor < count
  }
}

pub spec fn price_at(prices: [RowPrices], row: Int, id: Int) -> Int {
  if 0 <= row < prices.size and 0 <= id < max_predictors { Int(prices[row][id]) } else { 0 }
}

spec fn rows_price(prices: [RowPrices], id: Int, start: Int, end: Int) -> Int {
  decreases end - start

  if end <= start {
    0
  } else {
    rows_price(prices, id, start, end - 1) + price_at(prices, end - 1, id)
  }
}

spec fn total_price(prices: [RowPrices], stretches: [Stretch]) -> Int {
  stretches.sum(own => stretch_price + rows_price(prices, own.predictor, own.start, own.end))
}

// Whether the stretches cover the rows, and no others that do so cost less.
pub spec fn are_cheapest(prices: [RowPrices], count: Int, stretches: [Stretch]) -> Bool {
  covers(stretches, prices.size, count) and every other: List<Stretch> {
    if covers(other, prices.size, count) {
      total_price(prices, stretches) <= total_price(prices, other)
    }
  }
}

// Whether the stretches have the same rows and the same predictors, given each new number's old
// one.
pub spec fn is_renumbered(after: [Stretch], before: [Stretch], old_ids: [PredictorId]) -> Bool {
  after.size == before.size and every i, stretch in after {
    stretch.start == before[i].start
      and stretch.end == before[i].end
      and stretch.predictor < old_ids.size
      and old_ids[stretch.predictor] == before[i].predictor
  }
}

pub fn cheapest_stretches(prices: [RowPrices], count: PredictorCount) -> List<Stretch> {
  claim are_cheapest(prices, count, result)
  claim follow_regrets(prices, count, result)

  path = cheapest_path(prices, count)
  stretches = stretches_of(path)
  proof following_regrets_is_cheapest(prices, count, stretches)
  stretches
}

// Keeps each predictor until that would cost as much as switching to the best one.
pub fn cheapest_path(prices: [RowPrices], count: PredictorCount) -> List<PredictorId> {
  claim result.size == prices.size
  claim every row in 0..result.size { follows(prices, count, result, row) }

  regrets = all_regrets(prices, count)
  var path = List<PredictorId>(), current: PredictorId = 0
  for row in 0..prices.size {
    invariant path.size == row and (row == 0 or current == path[row - 1])

    if row == 0 or regrets[row][current] == stretch_price { current = best(regrets[row], count) }
    path.push(current)
  }

  path
}

// Works back from the last row. The result has one more item, for the end, where nothing is left.
simd fn all_regrets(prices: [RowPrices], count: PredictorCount) -> List<Regrets> {
  claim result.size == prices.size + 1
  claim every row in 0..prices.size { result[row] == regrets_at(prices, count, row) }

  var ahead: Regrets = [0; max_predictors]
  var regrets = List.filled(prices.size + 1, ahead)
  for row in reverse 0..prices.size {
    invariant regrets.size == prices.size + 1 and ahead == regrets_at(prices, count, row)

    // The regrets that are done follow from the next row's, which is all that the proof needs.
    invariant every later in row..prices.size { regrets[later] == regrets_at(prices, count, later) }

    ahead = step_back(prices[row], count, ahead)
    regrets[row] = ahead
  }

  regrets
}

inline fn step_back(prices: RowPrices, count: PredictorCount, ahead: Regrets) -> Regrets {
  claim is_step(prices, count, ahead, result)

  var totals = [i32(0); max_predictors], least = i32.max_value()
  for id in 0..max_predictors {
    totals[id] = if id < count { prices[id] + i32(ahead[id]) } else { i32.max_value() }
  }

  for id in 0..max_predictors { least = min(least, totals[id]) }

  var regrets: Regrets = [0; max_predictors]
  for id in 0..max_predictors { regrets[id] = u16(min(totals[id] - least, stretch_price)) }
  regrets
}

fn best(regrets: Regrets, count: PredictorCount) -> PredictorId {
  claim result < count and regrets[result] == 0
  claim every id in 0..Int(result) { regrets[id] > 0 }

  u8(regrets[..count].find(0) else panic("some predictor is the best"))
}

fn stretches_of(path: [PredictorId]) -> List<Stretch> {
  claim are_stretches_of(result, path, path.size)

  var stretches = List<Stretch>(), start: Size = 0
  for row, predictor in path {
    if row + 1 == path.size or path[row + 1] != predictor {
      stretches.push(Stretch { start, end: row + 1, predictor })
      start = row + 1
    }
  }

  stretches
}
