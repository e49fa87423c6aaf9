// Works out what each row would cost under each predictor, for a band's lanes side by side. A
// dropout has no error to code, so it's free under every predictor.
import ./error_code { Code, escape }
import ./grid { Grid }
import ./lanes { Band, Square, Tile, Vector, lane_count, tile_steps }
import ./predictor { ChannelModel, Predictor, Shift, Source, max_terms }
import ./switches { Price, RowPrices, max_predictors }

// A tile is priced this many steps at a time, which is as many sums as fit in registers.
pub const strip_steps = 8
pub const tile_strips = tile_steps / strip_steps

pub type Strip = [Vector; strip_steps]
type StripNumber = Int where 0 <= it < tile_strips

// One predictor's formula and prices for one channel.
data Tariff {
  small: Vector,  // The price of each error from -8 to 7, by its low four bits.
  large: Vector,  // The price of each token from 16 to 31, by `half_octaves`.
  by_token: [Vector; 4],
  is_wide: Bool,  // Whether any token after those in `large` has a price of its own.
  sources: [Size; max_terms],
  weights: [i32; max_terms],
  count: Int where 0 <= it <= max_terms,
  bias: i32,
  shift: Shift,
  own: Size,
}

fn Tariff.of(model: ChannelModel, channel: Int) -> Tariff {
  var by_token = [[i32(0); lane_count]; 4], small = [i32(0); lane_count], large = small
  escape_price = model.code.price(escape)
  for token in 0..=escape {
    price = if token < model.code.size { model.code.price(u8(token)) } else { escape_price }
    by_token[token / 16][token % 16] = price
  }

  for token in 0..16 {
    small[error_code.unfold(u32(token)) & 15] = by_token[0][token]
    large[(eight_in_half_octaves + token) % 16] = by_token[1][token]
  }

  var sources = [Size(0); max_terms], weights = [i32(0); max_terms]
  for i, term in model.formula.terms {
    (sources[i], weights[i]) = (lanes.source_at(term.source), term.weight)
  }

  Tariff {
    small,
    large,
    by_token,
    is_wide: model.code.size > 31,
    sources,
    weights,
    count: model.formula.terms.size,
    bias: model.formula.bias,
    shift: model.formula.shift,
    own: lanes.source_at(Source { channel, input: :change }),
  }
}

// For each predictor, each channel's tariff.
pub type Pricer { tariffs: List<List<Tariff>> }

pub fn Pricer.new(predictors: [Predictor]) -> Pricer {
  Pricer {
    tariffs: predictors.map(predictor => {
      List.filled_by(predictor.channels.size, i => Tariff.of(predictor.channels[i], i))
    }),
  }
}

pub fn Pricer.count(self) -> Size { @tariffs.size }

// Prices some steps of the tile under each predictor. Past the grid's last row, every price is 0.
// A row has at most 32 prices of 16 bits, so its total never wraps.
pub simd fn Pricer.price(self, tile: Tile, strip: StripNumber, edit prices: [Strip]) {
  first = strip * strip_steps
  has_dropout = channels_with_dropouts(tile, first)
  is_even = channels_changing_evenly(tile, first, @tariffs[0]) & ~has_dropout
  for id, tariffs in @tariffs {
    var totals = [[i32(0); lane_count]; strip_steps], even_total = i32(0)
    for channel, tariff in tariffs {
      bit = i32(1) <<% (channel & 31)
      if tariff.count == 0 and is_even & bit != 0 {
        error = tile.planes[tariff.own + first][0] -% (tariff.bias >> tariff.shift)
        token = error_code.token_of(error_code.fold(error))
        even_total = even_total +% tariff.by_token[token / 16][token % 16]
        continue
      }

      errors = tariff.errors(tile, first)
      if tariff.is_wide or has_dropout & bit != 0 {
        tariff.add_any_prices(errors, tile, first, bit, edit totals)
      } else {
        tariff.add_usual_prices(errors, edit totals)
      }
    }

    edit own = prices[id]
    for step in 0..strip_steps {
      for k in 0..lane_count {
        own[step][k] = if i32(first + step) < tile.rows[k] {
          totals[step][k] +% even_total
        } else {
          0
        }
      }
    }
  }
}

inline fn channels_with_dropouts(tile: Tile, first: Int) -> i32 {
  var bits = [i32(0); lane_count], all = i32(0)
  for step in 0..strip_steps {
    for k in 0..lane_count { bits[k] |= tile.dropouts[first + step][k] }
  }

  for k in 0..lane_count { all |= bits[k] }
  all
}

// Has a bit for each channel that changes by the same amount all through the strip, as a clock
// does.
inline fn channels_changing_evenly(tile: Tile, first: Int, tariffs: [Tariff]) -> i32 {
  var even = i32(0)
  for channel, tariff in tariffs {
    changes = tile.planes[tariff.own + first..][..strip_steps]
    var differences = [i32(0); lane_count], any = i32(0)
    for step in 0..strip_steps {
      for k in 0..lane_count { differences[k] |= changes[step][k] ^ changes[0][0] }
    }

    for k in 0..lane_count { any |= differences[k] }
    even |= i32(Int(any == 0)) <<% (channel & 31)
  }

  even
}

inline fn Tariff.errors(self, tile: Tile, first: Int) -> Strip {
  var sums = [[@bias; lane_count]; strip_steps]
  for i in 0..@count {
    values = tile.planes[@sources[i] + first..][..strip_steps]
    weight = @weights[i]
    for step in 0..strip_steps {
      for k in 0..lane_count { sums[step][k] = sums[step][k] +% weight *% values[step][k] }
    }
  }

  changes = tile.planes[@own + first..][..strip_steps]
  for step in 0..strip_steps {
    for k in 0..lane_count {
      sums[step][k] = changes[step][k] -% (sums[step][k] >> @shift)
    }
  }

  sums
}

// A float's exponent and first fraction bit count half octaves, as the tokens from 16 on do.
inline fn half_octaves(number: i32) -> Int { Int(F32(number).bits() >> 22) }

const eight_in_half_octaves = 260

// Half of the first folded error that has the token 31.
const last_large = 1536

inline fn Tariff.add_usual_prices(self, errors: Strip, edit totals: Strip) {
  (small, large) = (@small, @large)
  for step in 0..strip_steps {
    for k in 0..lane_count {
      error = errors[step][k]
      half = min(error ^ (error >> 31), last_large)
      price = if half < 8 { small[error & 15] } else { large[half_octaves(half) & 15] }
      totals[step][k] = totals[step][k] +% price
    }
  }
}

inline fn Tariff.add_any_prices(
  self,
  errors: Strip,
  tile: Tile,
  first: Int,
  channel_bit: i32,
  edit totals: Strip,
) {
  [lowest, low, high, highest] = @by_token
  for step in 0..strip_steps {
    for k in 0..lane_count {
      token = vector_token(errors[step][k])
      at = token & 15
      price = if token < 32 {
        if token < 16 { lowest[at] } else { low[at] }
      } else {
        if token < 48 { high[at] } else { highest[at] }
      }

      is_missing = tile.dropouts[first + step][k] & channel_bit != 0
      totals[step][k] = totals[step][k] +% (if is_missing { 0 } else { price })
    }
  }
}

// The same as error_code.token_of for the folded error, in instructions that vectors have.
pub inline fn vector_token(error: i32) -> i32 {
  number = i32(min(error_code.fold(error), 1 << 24))
  if number < 16 { number } else { i32(half_octaves(number)) - (eight_in_half_octaves + 2 - 16) }
}

// Passes each of the band's rows to `visit` with its lane and its prices, a lane's rows in order.
pub inline fn Pricer.visit_rows(self, grid: Grid, band: Band, visit: fn(Int, Size, Vector)) {
  var tile = Tile.new(grid.channels)
  var prices = List.filled(max_predictors, [[i32(0); lane_count]; strip_steps])
  var by_lane = List.filled(strip_steps, [[i32(0); lane_count]; lane_count])
  for first in 0..band.lane_rows() by strip_steps {
    if first % tile_steps == 0 { tile.load(grid, band, first / tile_steps) }
    @price(tile, first % tile_steps / strip_steps, edit prices)
    sort_by_lane(prices, edit by_lane)
    for lane in 0..lane_count {
      start = band.start + lane * band.lane_rows() + first
      for row in start..min(start + strip_steps, grid.rows) {
        visit(lane, row, by_lane[row - start][lane])
      }
    }
  }
}

simd fn sort_by_lane(prices: [Strip], edit by_lane: [Square]) {
  require prices.size == max_predictors, by_lane.size <= strip_steps

  for step, edit square in by_lane {
    var by_predictor = [[i32(0); lane_count]; max_predictors]
    for id in 0..max_predictors { by_predictor[id] = prices[id][step] }
    turned = lanes.transposed(by_predictor)
    for lane in 0..lane_count { square[lane] = turned[lane] }
  }
}

pub fn Pricer.price_rows(self, grid: Grid) -> List<RowPrices> {
  var prices = List.filled(grid.rows, [Price(0); max_predictors])
  bands = lanes.bands(grid.rows, 4)
  prices.parallel_chunks(bands.first()?.rows() else 1, (start, edit own) => {
    @visit_rows(grid, Band { start, tiles: bands[0].tiles }, (_, row, vector) => {
      for id, price in vector { own[row - start][id] = price }
    })
  })

  prices
}

pub fn price_rows(grid: Grid, predictors: [Predictor]) -> List<RowPrices> {
  require 1 <= predictors.size <= max_predictors

  Pricer.new(predictors).price_rows(grid)
}
