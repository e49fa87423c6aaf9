// What the coder's prices are. Only claims use these definitions, and `pricing` is proved to agree
// with them.
import ./error_code
import ./grid { Grid }
import ./predictor { ChannelModel, Formula, Predictor, Source }
import ./switches { RowPrices, max_predictors, price_at }

pub spec fn change(grid: Grid, channel: Int, row: Int) -> i32 {
  grid.level(channel, row) -% grid.level(channel, row - 1)
}

pub spec fn value(grid: Grid, source: Source, row: Int) -> i32 {
  match source.input {
    :change => change(grid, source.channel, row)
    :last_change => change(grid, source.channel, row - 1)
    :earlier_change => change(grid, source.channel, row - 2)
    :last_level => grid.level(source.channel, row - 1)
  }
}

// The bias, plus the first n terms.
pub spec fn weighted_sum(grid: Grid, formula: Formula, row: Int, n: Int) -> i32 {
  term = formula.terms.get(n - 1) else return formula.bias
  weighted_sum(grid, formula, row, n - 1) +% term.weight *% value(grid, term.source, row)
}

pub spec fn error(grid: Grid, formula: Formula, channel: Int, row: Int) -> i32 {
  change(grid, channel, row)
    -% (weighted_sum(grid, formula, row, formula.terms.size) >> formula.shift)
}

// A dropout has no error to code, so it's free under every predictor.
pub spec fn reading_price(grid: Grid, model: ChannelModel, channel: Int, row: Int) -> Int {
  claim 0 <= result < 1 << 16

  if grid.is_dropout(channel, row) { return 0 }
  Int(model.code.error_price(error(grid, model.formula, channel, row)))
}

// What a row's first n readings cost.
pub spec fn readings_price(grid: Grid, predictor: Predictor, row: Int, n: Int) -> Int {
  claim 0 <= result <= max(n, 0) * (1 << 16)

  model = predictor.channels.get(n - 1) else return 0
  readings_price(grid, predictor, row, n - 1) + reading_price(grid, model, n - 1, row)
}

// A row has at most 32 readings.
pub spec fn row_price(grid: Grid, predictor: Predictor, row: Int) -> Int {
  claim 0 <= result <= 1 << 21

  readings_price(grid, predictor, row, predictor.channels.size)
}

spec fn prices_of_row(grid: Grid, predictors: [Predictor], row: Int) -> RowPrices {
  claim every id in 0..max_predictors {
    Int(result[id]) == if id < predictors.size { row_price(grid, predictors[id], row) } else { 0 }
  }

  var prices: RowPrices = [0; max_predictors]
  for id in 0..min(predictors.size, max_predictors) {
    prices[id] = i32(row_price(grid, predictors[id], row))
  }

  prices
}

// What each row costs under each predictor.
pub spec fn price_table(grid: Grid, predictors: [Predictor]) -> [RowPrices] {
  opaque

  claim result.size == grid.rows
  claim every row in 0..grid.rows {
    every id in 0..max_predictors {
      Int(result[row][id])
        == if id < predictors.size { row_price(grid, predictors[id], row) } else { 0 }
    }
  }

  range_list(0, grid.rows).map(row => prices_of_row(grid, predictors, row))
}
