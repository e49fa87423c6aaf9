// Works out what each row would cost under each predictor.
import ./error_code { Code, escape }
import ./grid { Grid }
import ./predictor { Predictor }
import ./switches { Price, RowPrices, max_predictors }

// Rows are priced this many at a time, so that they stay in the nearest cache.
const tile_rows = 256

type PriceList = [u16; escape + 1]

fn price_list(code: Code) -> PriceList {
  var prices: PriceList = [0; escape + 1]
  for token in 0..=escape { prices[token] = code.price(u8(token)) }
  prices
}

// A dropout has no error to code, so it's free under every predictor.
pub fn price_rows(grid: Grid, predictors: [Predictor]) -> List<RowPrices> {
  require predictors.size <= max_predictors

  lists = predictors.map(predictor => predictor.channels.map(model => price_list(model.code)))
  var prices = List.filled(grid.rows, [Price(0); max_predictors])
  prices.parallel_chunks(tile_rows, (start, edit tile) => {
    var errors = [i32(0); tile_rows], totals = [i32(0); tile_rows]
    for id, predictor in predictors {
      totals.fill(0)
      for channel, model in predictor.channels {
        grid.find_errors(model.formula, channel, start, edit errors[..tile.size])
        has_reading = grid.has_reading(channel)[start..][..tile.size]
        add_prices(errors[..tile.size], has_reading, lists[id][channel], edit totals[..tile.size])
      }

      for i in 0..tile.size { tile[i][id] = totals[i] }
    }
  })

  prices
}

simd fn add_prices(errors: [i32], has_reading: [Bool], list: PriceList, edit totals: [i32]) {
  require has_reading.size == errors.size, totals.size == errors.size

  for i, error in errors {
    price = list[error_code.token_of(error_code.fold(error))]
    totals[i] += if has_reading[i] { i32(price) } else { 0 }
  }
}
