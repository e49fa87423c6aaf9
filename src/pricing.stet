// Works out what each row would cost under each predictor.
import ./error_code { Code, escape }
import ./grid { Grid }
import ./predictor { Predictor }
import ./switches { Price, RowPrices, max_predictors }

// Rows are priced this many at a time, so that they stay in the nearest cache.
const tile_rows = 256

// A dropout has no error to code, so it's free under every predictor.
pub fn price_rows(grid: Grid, predictors: [Predictor]) -> List<RowPrices> {
  require predictors.size <= max_predictors

  lists = predictors.map(predictor => predictor.channels.map(model => PriceList.of(model.code)))
  var prices = List.filled(grid.rows, [Price(0); max_predictors])
  prices.parallel_chunks(tile_rows, (start, edit tile) => {
    var errors = [i32(0); tile_rows], totals = [i32(0); tile_rows]
    for id, predictor in predictors {
      totals.fill(0)
      for channel, model in predictor.channels {
        grid.find_errors(model.formula, channel, start, edit errors[..tile.size])
        has_reading = grid.has_reading(channel)[start..][..tile.size]
        add_prices(errors[..tile.size], has_reading, lists[id][channel], edit totals[..tile.size])
      }

      for i in 0..tile.size { tile[i][id] = totals[i] }
    }
  })

  prices
}

// A dropout is priced as this token, which is free.
const no_token: u8 = 63

// Each token's price, as two tables of bytes, since a vector shuffle can look those up.
data PriceList { low: [u8; 64], high: [u8; 64] }

fn PriceList.of(code: Code) -> PriceList {
  var list = PriceList { low: [0; 64], high: [0; 64] }
  for token in 0..=escape {
    price = code.price(u8(token))
    (list.low[token], list.high[token]) = (u8.wrap(price), u8(price >> 8))
  }

  list
}

// A row has at most 32 prices of 16 bits, so its total never wraps.
simd fn add_prices(errors: [i32], has_reading: [Bool], list: PriceList, edit totals: [i32]) {
  require errors.size <= tile_rows, has_reading.size == errors.size, totals.size == errors.size

  var tokens = [u8(0); tile_rows]
  for i, error in errors {
    tokens[i] = if has_reading[i] { vector_token(error_code.fold(error)) } else { no_token }
  }

  (low, high) = (list.low, list.high)
  for i in 0..totals.size {
    token = tokens[i] & 63
    totals[i] = totals[i] +% i32((u16(high[token]) << 8) | u16(low[token]))
  }
}

// The same as error_code.token_of, in instructions that vectors have. A float's exponent and first
// fraction bit count half octaves, and the bits of 16.0 have 262 there.
inline fn vector_token(number: u32) -> u8 {
  half_octaves = F32(i32(min(number, 1 << 24))).bits() >> 22
  u8.wrap(if number < 16 { number } else { half_octaves -% (262 - 16) })
}
