// Works out what each row would cost under each predictor.
import ./error_code { Code, escape }
import ./grid { Grid, Stencil, batch_rows }
import ./predictor { Predictor }
import ./switches { Price, RowPrices, max_predictors }

// Rows are priced this many at a time, so that they stay in the nearest cache.
const tile_rows = 256

// A dropout has no error to code, so it's free under every predictor.
pub fn price_rows(grid: Grid, predictors: [Predictor]) -> List<RowPrices> {
  require predictors.size <= max_predictors

  lists = predictors.map(predictor => predictor.channels.map(model => PriceList.of(model.code)))
  var prices = List.filled(grid.rows, [Price(0); max_predictors])
  stencils = predictors.map(predictor => {
    List.filled_by(
      grid.channels,
      channel => grid.stencil(predictor.channels[channel].formula, channel),
    )
  })

  prices.parallel_chunks(tile_rows, (start, edit tile) => {
    var totals = [i32(0); tile_rows]
    for id in 0..predictors.size {
      totals.fill(0)
      for channel, stencil in stencils[id] {
        add_prices(grid, stencil, channel, start, lists[id][channel], edit totals[..tile.size])
      }

      for i in 0..tile.size { tile[i][id] = totals[i] }
    }
  })

  prices
}

// A dropout is priced as this token, which is free.
const no_token: u8 = 63

// Each token's price, as two tables of bytes, since a vector shuffle can look those up.
data PriceList { low: [u8; 64], high: [u8; 64] }

fn PriceList.of(code: Code) -> PriceList {
  var list = PriceList { low: [0; 64], high: [0; 64] }
  for token in 0..=escape {
    price = code.price(u8(token))
    (list.low[token], list.high[token]) = (u8.wrap(price), u8(price >> 8))
  }

  list
}

// A row has at most 32 prices of 16 bits, so its total never wraps.
simd fn add_prices(
  grid: Grid,
  stencil: Stencil,
  channel: Int,
  start: Size,
  list: PriceList,
  edit totals: [i32],
) {
  require totals.size <= tile_rows, 0 <= channel < 32

  var tokens = [u8(0); tile_rows]
  for at in 0..totals.size by batch_rows {
    errors = grid.errors(stencil, start + at)
    missing = grid.batch_at(grid.dropouts_at() + start + at)
    for k in 0..batch_rows {
      token = vector_token(error_code.fold(errors[k]))
      tokens[at + k] = if (missing[k] >> channel) & 1 == 0 { token } else { no_token }
    }
  }

  (low, high) = (list.low, list.high)
  for i in 0..totals.size {
    token = tokens[i] & 63
    totals[i] = totals[i] +% i32((u16(high[token]) << 8) | u16(low[token]))
  }
}

// The same as error_code.token_of, in instructions that vectors have. A float's exponent and first
// fraction bit count half octaves, and the bits of 16.0 have 262 there.
inline fn vector_token(number: u32) -> u8 {
  half_octaves = F32(i32(min(number, 1 << 24))).bits() >> 22
  u8.wrap(if number < 16 { number } else { half_octaves -% (262 - 16) })
}
