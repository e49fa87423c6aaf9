// Discovers a log's few relationships. It fits candidates to short windows, picks those that suit
// the most rows, and then takes turns at finding the cheapest switches and refitting to them.
import parallel
import ./fitting { Span, fit_predictor }
import ./grid { Grid }
import ./predictor { Predictor }
import ./pricing { Pricer, price_rows }
import ./routing
import ./switches { RowPrices, max_predictors, price_per_bit }

const searches = 3
const candidates_per_search = 32
const refits_per_search = 3
const window_rows = 256     // A candidate starts from this many rows.
const comparison_rows = 32  // Candidates are compared on runs of this many.

// The sample is cut into this many bands, for as many cores. No answer depends on it.
const band_count = 4

type Predictors = List<Predictor> where 1 <= it.size <= max_predictors

// The grid may be a sample of the log, which is `scale` times as large.
pub fn train(grid: Grid, scale: Int) -> Predictors {
  require scale >= 1

  var predictors: Predictors = [fit_predictor(grid, [Span { start: 0, end: grid.rows }])]
  if grid.rows == 0 { return predictors }

  runs = spans_of(grid.rows, comparison_rows)
  for search in 0..searches {
    candidates = predictors + new_candidates(grid, predictors, runs, search)
    predictors = worthwhile(grid, candidates, runs, scale)
    for _ in 0..refits_per_search { predictors = refit(grid, cheapest_spans(grid, predictors)) }
  }

  // Some may have grown too like another to earn their room, so the rest take over their rows.
  predictors = worthwhile(grid, predictors, cheapest_spans(grid, predictors).join([]), scale)
  refit(grid, cheapest_spans(grid, predictors))
}

// For each predictor, its stretches on the cheapest path.
fn cheapest_spans(grid: Grid, predictors: Predictors) -> List<List<Span>> {
  var spans = List.filled(predictors.size, List<Span>())
  for stretch in routing.cheapest_stretches(grid, Pricer.new(predictors), band_count) {
    spans[stretch.predictor].push(Span { start: stretch.start, end: stretch.end })
  }

  spans
}

fn refit(grid: Grid, spans: [List<Span>]) -> List<Predictor> {
  parallel.map(spans, own => fit_predictor(grid, own))
}

// Each search starts from different windows. One window says little, so its predictor is fitted
// again to all the runs where it beats those that we have.
fn new_candidates(grid: Grid, have: [Predictor], runs: [Span], search: Int) -> List<Predictor> {
  windows = spans_of(grid.rows, window_rows)
  count = min(windows.size, candidates_per_search)
  seeds = parallel.filled_by(count, i => {
    fit_predictor(grid, [windows[(i * searches + search) * windows.size / (count * searches)]])
  })

  var lowest = List.filled(runs.size, Int.max_value())
  for prices in span_prices(grid, have, runs) { lower(edit lowest, prices) }
  wins = span_prices(grid, seeds, runs).map(prices => {
    List.filled_by(runs.size, at => at).filter(at => prices[at] < lowest[at]).map(at => runs[at])
  })

  refit(grid, wins)
}

fn spans_of(rows: Size, span_rows: Size) -> List<Span> {
  List.filled_by(rows.ceil_div(span_rows), i => Span {
    start: i * span_rows,
    end: min((i + 1) * span_rows, rows),
  })
}

// Supposing that each span gets the best predictor that's been picked, keeps picking the candidate
// that lowers the total most, until none saves as much as it would take in the file.
fn worthwhile(grid: Grid, candidates: [Predictor], spans: [Span], scale: Int) -> Predictors {
  prices = span_prices(grid, candidates, spans)
  var picked = List<Predictor>(), lowest = List.filled(spans.size, Int.max_value())
  while picked.size < max_predictors {
    totals = List.filled_by(candidates.size, i => {
      total_of_lower(lowest, prices[i]) + description_price(candidates[i]) / scale
    })

    best = totals.find_min_by(total => total) else panic("there's a candidate")
    if picked.size > 0 and totals[best] >= lowest.sum() { break }
    picked.push(candidates[best])
    lower(edit lowest, prices[best])
  }

  picked
}

// For each predictor, what each span costs.
fn span_prices(grid: Grid, predictors: [Predictor], spans: [Span]) -> List<List<Int>> {
  var prices = List<List<Int>>()
  for batch in predictors.chunks(max_predictors) {
    rows = price_rows(grid, batch)
    sums = spans.map(span => sum_rows(rows[span.start..span.end]))
    for id in 0..batch.size { prices.push(sums.map(sum => sum[id])) }
  }

  prices
}

fn sum_rows(rows: [RowPrices]) -> [Int; max_predictors] {
  var sums = [0; max_predictors]
  for row in rows {
    for id in 0..max_predictors { sums[id] += row[id] }
  }

  sums
}

fn lower(edit lowest: [Int], prices: [Int]) {
  for at, edit price in lowest { price = min(price, prices[at]) }
}

fn total_of_lower(a: [Int], b: [Int]) -> Int {
  var total = 0
  for at, price in a { total += min(price, b[at]) }
  total
}

// Roughly what a predictor takes in the file.
fn description_price(predictor: Predictor) -> Int {
  bits =
    predictor.channels.sum(model => 40 + 28 * model.formula.terms.size + 10 * Int(model.code.size))
  bits * price_per_bit
}
