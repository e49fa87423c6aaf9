// Discovers a log's few relationships. It fits candidates to short windows, picks those that suit
// the most rows, and then takes turns at finding the cheapest switches and refitting to them.
import parallel
import ./fitting { fit_predictor }
import ./grid { Grid }
import ./predictor { Predictor }
import ./pricing { Pricer }
import ./routing
import ./span { Span }
import ./span_prices { run_rows }
import ./switches { max_predictors, price_per_bit }

const searches = 3
const candidates_per_search = 32
const refits_per_search = 3
const window_rows = 256  // A candidate starts from this many rows.

// The sample is cut into this many bands, for as many cores. No answer depends on it.
const band_count = 4

type Predictors = List<Predictor> where 1 <= it.size <= max_predictors

// The grid may be a sample of the log, which is `scale` times as large.
pub fn train(grid: Grid, scale: Int) -> Predictors {
  require scale >= 1

  var predictors: Predictors = [fit_predictor(grid, [Span { start: 0, end: grid.rows }])]
  if grid.rows == 0 { return predictors }

  for search in 0..searches {
    var prices = run_prices(grid, predictors)
    fresh = new_candidates(grid, prices, search)
    prices.append(run_prices(grid, fresh))
    predictors = worthwhile(predictors + fresh, prices, scale)
    for _ in 0..refits_per_search { predictors = refit(grid, cheapest_spans(grid, predictors)) }
  }

  // Some may have grown too like another to earn their room, so the rest take over their rows.
  pricer = Pricer.new(predictors)
  stretches = routing.cheapest_stretches(grid, pricer, band_count)
  prices = span_prices.of_stretches(grid, pricer, stretches, band_count)
  predictors = worthwhile(predictors, prices, scale)
  refit(grid, cheapest_spans(grid, predictors))
}

// Candidates are compared on short runs of rows.
fn run_prices(grid: Grid, predictors: [Predictor]) -> List<List<Int>> {
  span_prices.of_runs(grid, Pricer.new(predictors), band_count)
}

// For each predictor, its stretches on the cheapest path.
fn cheapest_spans(grid: Grid, predictors: Predictors) -> List<List<Span>> {
  var spans = List.filled(predictors.size, List<Span>())
  for stretch in routing.cheapest_stretches(grid, Pricer.new(predictors), band_count) {
    spans[stretch.predictor].push(Span { start: stretch.start, end: stretch.end })
  }

  spans
}

fn refit(grid: Grid, spans: [List<Span>]) -> List<Predictor> {
  parallel.map(spans, own => fit_predictor(grid, own))
}

// Each search starts from different windows. One window says little, so its predictor is fitted
// again to all the runs where it beats those that we have.
fn new_candidates(grid: Grid, our_prices: [List<Int>], search: Int) -> List<Predictor> {
  windows = grid.rows.ceil_div(window_rows)
  count = min(windows, candidates_per_search)
  seeds = parallel.filled_by(count, i => {
    start = (i * searches + search) * windows / (count * searches) * window_rows
    fit_predictor(grid, [Span { start, end: min(start + window_rows, grid.rows) }])
  })

  var lowest = copy our_prices[0]
  for prices in our_prices { lower(edit lowest, prices) }
  parallel.map(
    run_prices(grid, seeds),
    prices => fit_predictor(grid, wins(prices, lowest, grid.rows)),
  )
}

// The runs that cost less than the lowest price so far, joined where they touch.
fn wins(prices: [Int], lowest: [Int], rows: Size) -> List<Span> {
  var spans = List<Span>()
  for run, price in prices {
    if price >= lowest[run] { continue }
    (start, end) = (run * run_rows, min((run + 1) * run_rows, rows))
    if edit spans.last() is some(last) and last.end == start {
      last.end = end
    } else {
      spans.push(Span { start, end })
    }
  }

  spans
}

// Supposing that each span gets the best predictor that's been picked, keeps picking the candidate
// that lowers the total most, until none saves as much as it would take in the file. `prices` has
// what each span costs under each candidate.
fn worthwhile(candidates: [Predictor], prices: [List<Int>], scale: Int) -> Predictors {
  rooms = candidates.map(candidate => description_price(candidate) / scale)
  var picked = List<Predictor>(), lowest = List.filled(prices[0].size, Int.max_value())
  while picked.size < max_predictors {
    totals = List.filled_by(candidates.size, i => total_of_lower(lowest, prices[i]) + rooms[i])
    best = totals.find_min_by(total => total) else panic("there's a candidate")
    if picked.size > 0 and totals[best] >= lowest.sum() { break }
    picked.push(candidates[best])
    lower(edit lowest, prices[best])
  }

  picked
}

simd fn lower(edit lowest: [Int], prices: [Int]) {
  require prices.size == lowest.size

  for at, edit price in lowest { price = min(price, prices[at]) }
}

// The prices of a sample's rows come nowhere near 2^63 in all.
simd fn total_of_lower(a: [Int], b: [Int]) -> Int {
  require a.size == b.size

  var total = 0
  for at, price in a { total = total +% min(price, b[at]) }
  total
}

// Roughly what a predictor takes in the file.
fn description_price(predictor: Predictor) -> Int {
  bits =
    predictor.channels.sum(model => 40 + 28 * model.formula.terms.size + 10 * Int(model.code.size))
  bits * price_per_bit
}
