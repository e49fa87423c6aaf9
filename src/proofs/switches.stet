// Why stretches that follow the regrets are the cheapest, however the regrets were worked out.
part of switches

// Whether the stretches cover the path's first n rows in order, and each is as long as it can be.
spec fn are_stretches_of(stretches: [Stretch], path: [PredictorId], n: Int) -> Bool {
  n == (stretches.last()?.end else 0) and every i, stretch in stretches {
    stretch.start == (if i == 0 { 0 } else { stretches[i - 1].end })
      and stretch.start < stretch.end <= path.size
      and (stretch.start == 0 or path[stretch.start] != path[stretch.start - 1])
      and every row in stretch.start..stretch.end { path[row] == stretch.predictor }
  }
}

spec fn has_best(regrets: Regrets, count: PredictorCount) -> Bool {
  any id in 0..count { regrets[id] == 0 }
}

// The least that a row and those after it can cost, among the first `count` predictors.
spec fn least_total(prices: RowPrices, ahead: Regrets, count: Int) -> Int {
  claim if 1 <= count <= max_predictors {
    (every id in 0..count { result <= Int(prices[id]) + Int(ahead[id]) })
      and any id in 0..count { result == Int(prices[id]) + Int(ahead[id]) }
  }

  if count <= 1 or count > max_predictors { return Int(prices[0]) + Int(ahead[0]) }
  min(least_total(prices, ahead, count - 1), Int(prices[count - 1]) + Int(ahead[count - 1]))
}

spec fn is_step(prices: RowPrices, count: PredictorCount, ahead: Regrets, here: Regrets) -> Bool {
  has_best(here, count) and every id in 0..count {
    Int(here[id])
      == min(Int(prices[id]) + Int(ahead[id]) - least_total(prices, ahead, count), stretch_price)
  }
}

spec fn regrets_at(prices: [RowPrices], count: PredictorCount, row: Int) -> Regrets {
  decreases prices.size - row

  if row < 0 or row >= prices.size { return [0; max_predictors] }
  step_back(prices[row], count, regrets_at(prices, count, row + 1))
}

// It's defined past the last row too, where every price and regret is 0.
pub spec fn regret(prices: [RowPrices], count: PredictorCount, row: Int, id: Int) -> Int {
  claim 0 <= result <= stretch_price
  claim if row >= prices.size { result == 0 }

  if 0 <= id < max_predictors { Int(regrets_at(prices, count, row)[id]) } else { 0 }
}

// What a row adds to the cheapest total.
pub spec fn least(prices: [RowPrices], count: PredictorCount, row: Int) -> Int {
  if row < 0 or row >= prices.size { return 0 }
  least_total(prices[row], regrets_at(prices, count, row + 1), count)
}

pub spec fn total(prices: [RowPrices], count: PredictorCount, row: Int, id: Int) -> Int {
  price_at(prices, row, id) + regret(prices, count, row + 1, id)
}

pub proof fn regrets_follow_from_totals(prices: [RowPrices], count: PredictorCount, row: Int) {
  require row >= 0
  claim any id in 0..count { total(prices, count, row, id) == least(prices, count, row) }
  claim every id in 0..count {
    total(prices, count, row, id) >= least(prices, count, row)
      and regret(prices, count, row, id)
        == min(total(prices, count, row, id) - least(prices, count, row), stretch_price)
  }
}

// Whether it's the first predictor that has no regret at this row.
pub spec fn is_best(prices: [RowPrices], count: PredictorCount, row: Int, id: Int) -> Bool {
  0 <= id < count
    and regret(prices, count, row, id) == 0
    and every earlier in 0..id { regret(prices, count, row, earlier) > 0 }
}

// Whether keeping the predictor would cost as much as switching to the best one.
pub spec fn is_worth_leaving(
  prices: [RowPrices],
  count: PredictorCount,
  row: Int,
  id: Int,
) -> Bool {
  regret(prices, count, row, id) == stretch_price
}

// Whether it starts with the best predictor, and ends as soon as that's worth leaving.
pub spec fn follows_regrets(prices: [RowPrices], count: PredictorCount, stretch: Stretch) -> Bool {
  is_best(prices, count, stretch.start, stretch.predictor)
    and (every row in stretch.start..stretch.end {
      not is_worth_leaving(prices, count, row, stretch.predictor)
    })
    and (stretch.end == prices.size
      or is_worth_leaving(prices, count, stretch.end, stretch.predictor))
}

pub spec fn follow_regrets(
  prices: [RowPrices],
  count: PredictorCount,
  stretches: [Stretch],
) -> Bool {
  covers(stretches, prices.size, count)
    and every stretch in stretches { follows_regrets(prices, count, stretch) }
}

pub proof fn following_regrets_leaves_no_choice(
  prices: [RowPrices],
  count: PredictorCount,
  a: [Stretch],
  b: [Stretch],
) {
  require follow_regrets(prices, count, a), follow_regrets(prices, count, b)
  claim a == b

  prove every i in 0..min(a.size, b.size) { a[i] == b[i] }
}

spec fn follows(prices: [RowPrices], count: PredictorCount, path: [PredictorId], row: Int) -> Bool {
  0 <= row < path.size
    and path[row] < count
    and if row > 0 and not is_worth_leaving(prices, count, row, path[row - 1]) {
      path[row] == path[row - 1]
    } else {
      is_best(prices, count, row, path[row])
    }
}

// What the rows before this one add to the cheapest total.
spec fn least_before(prices: [RowPrices], count: PredictorCount, row: Int) -> Int {
  if row <= 0 {
    0
  } else {
    least_before(prices, count, row - 1) + least(prices, count, row - 1)
  }
}

// How much more than their least some rows cost, counting the regret that they leave.
spec fn excess(prices: [RowPrices], count: PredictorCount, id: Int, start: Int, end: Int) -> Int {
  rows_price(prices, id, start, end)
    + regret(prices, count, end, id)
    - (least_before(prices, count, end) - least_before(prices, count, start))
}

proof fn rows_cost_their_least(
  prices: [RowPrices],
  count: PredictorCount,
  id: Int,
  start: Int,
  end: Int,
) {
  require 0 <= id < count, 0 <= start <= end
  decreases end
  claim excess(prices, count, id, start, end) >= regret(prices, count, start, id)
  claim if every row in start..end { not is_worth_leaving(prices, count, row, id) } {
    excess(prices, count, id, start, end) == regret(prices, count, start, id)
  }

  if start < end {
    rows_cost_their_least(prices, count, id, start, end - 1)

    // A row adds only what its regret was capped by, which is nothing unless it's worth leaving.
    regrets_follow_from_totals(prices, count, end - 1)
  }
}

// The first n stretches, with the regret that they leave, cost at least one stretch more than
// their rows' least. Those that follow the regrets cost just that.
proof fn stretches_cost_their_least(
  prices: [RowPrices],
  count: PredictorCount,
  stretches: [Stretch],
  n: Int,
) {
  require covers(stretches, prices.size, count), 1 <= n <= stretches.size
  decreases n
  claim total_price(prices, stretches[..n])
      + regret(prices, count, stretches[n - 1].end, stretches[n - 1].predictor)
    >= stretch_price + least_before(prices, count, stretches[n - 1].end)
  claim if follow_regrets(prices, count, stretches) {
    total_price(prices, stretches[..n])
        + regret(prices, count, stretches[n - 1].end, stretches[n - 1].predictor)
      == stretch_price + least_before(prices, count, stretches[n - 1].end)
  }

  last = stretches[n - 1]
  rows_cost_their_least(prices, count, last.predictor, last.start, last.end)
  if n > 1 { stretches_cost_their_least(prices, count, stretches, n - 1) }
}

pub proof fn following_regrets_is_cheapest(
  prices: [RowPrices],
  count: PredictorCount,
  stretches: [Stretch],
) {
  require follow_regrets(prices, count, stretches)
  claim are_cheapest(prices, count, stretches)

  prove every other: List<Stretch> {
    if covers(other, prices.size, count) {
      total_price(prices, stretches) <= total_price(prices, other)
    }
  } by {
    if covers(other, prices.size, count) and prices.size > 0 {
      stretches_cost_their_least(prices, count, stretches, stretches.size)
      stretches_cost_their_least(prices, count, other, other.size)
    }
  }
}

// Leaving out predictors that the cheapest stretches don't use, and renumbering the rest, leaves
// them the cheapest.
pub proof fn renumbering_keeps_the_cheapest(
  old_prices: [RowPrices],
  old_count: Int,
  before: [Stretch],
  old_ids: [PredictorId],
  prices: [RowPrices],
  after: [Stretch],
) {
  require are_cheapest(old_prices, old_count, before), is_renumbered(after, before, old_ids)
  require prices.size == old_prices.size, every id in old_ids { id < old_count }
  require has_same_prices(prices, old_prices, old_ids)
  claim are_cheapest(prices, old_ids.size, after)

  prove every other: List<Stretch> {
    if covers(other, prices.size, old_ids.size) {
      total_price(prices, after) <= total_price(prices, other)
    }
  } by {
    if covers(other, prices.size, old_ids.size) {
      restored = other.map(own => Stretch { ..own, predictor: old_ids.get(own.predictor) else 0 })
      renumbering_keeps_the_price(old_prices, restored, old_ids, prices, other)
    }
  }
}

pub spec fn has_same_prices(
  prices: [RowPrices],
  old_prices: [RowPrices],
  old_ids: [PredictorId],
) -> Bool {
  prices.size == old_prices.size and every id, old_id in old_ids {
    every row in 0..prices.size {
      price_at(prices, row, id) == price_at(old_prices, row, old_id)
    }
  }
}

proof fn renumbering_keeps_the_price(
  old_prices: [RowPrices],
  before: [Stretch],
  old_ids: [PredictorId],
  prices: [RowPrices],
  after: [Stretch],
) {
  require is_renumbered(after, before, old_ids), has_same_prices(prices, old_prices, old_ids)
  claim total_price(prices, after) == total_price(old_prices, before)
}
