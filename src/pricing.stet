// Works out what each row would cost under each predictor, for a band's lanes side by side. A
// dropout has no error to code, so it's free under every predictor.
part proofs/pricing

import ./error_code { Code, Token, escape }
import ./grid { Grid, channel_bit }
import ./lanes { Band, Square, Tile, Vector, lane_count, tile_steps }
import ./predictor { ChannelModel, Formula, Predictor, Shift, Source, max_terms }
import ./row_prices { price_table, reading_price, readings_price, row_price, weighted_sum }
import ./switches { Price, RowPrices, max_predictors }

// A tile is priced this many steps at a time, which is as many sums as fit in registers.
pub const strip_steps = 8
pub const tile_strips = tile_steps / strip_steps

pub type Strip = [Vector; strip_steps]
type StripNumber = Int where 0 <= it < tile_strips
type FirstStep = Int where 0 <= it <= tile_steps - strip_steps

// One predictor's formula and prices for one channel.
data Tariff {
  small: Vector,  // The price of each error from -8 to 7, by its low four bits.
  large: Vector,  // The price of each token from 16 to 31, by `half_octaves`.
  by_token: [Vector; 4],
  is_wide: Bool,  // Whether any token after those in `large` has a price of its own.
  sources: [Size; max_terms],
  weights: [i32; max_terms],
  count: Int where 0 <= it <= max_terms,
  bias: i32,
  shift: Shift,
  own: Size,
}

fn Tariff.of(model: ChannelModel, channel: Int) -> Tariff {
  claim result.has_prices(model.code) and result.has_formula(model.formula, channel)

  var by_token = [[i32(0); lane_count]; 4], small = [i32(0); lane_count], large = small
  escape_price = model.code.price(escape)
  for token in 0..escape + 1 {
    invariant every done in 0..token {
      by_token[done / 16][done % 16] == model.code.price(u8(done))
    }

    price = if token < model.code.size { model.code.price(u8(token)) } else { escape_price }
    by_token[token / 16][token % 16] = price
  }

  for token in 0..16 {
    invariant every done in 0..token {
      small[error_code.unfold(u32(done)) & 15] == by_token[0][done]
        and large[(eight_in_half_octaves + done) % 16] == by_token[1][done]
    }

    small[error_code.unfold(u32(token)) & 15] = by_token[0][token]
    large[(eight_in_half_octaves + token) % 16] = by_token[1][token]
  }

  var sources = [Size(0); max_terms], weights = [i32(0); max_terms]
  for i, term in model.formula.terms {
    (sources[i], weights[i]) = (lanes.source_at(term.source), term.weight)
  }

  Tariff {
    small,
    large,
    by_token,
    is_wide: model.code.size > 31,
    sources,
    weights,
    count: model.formula.terms.size,
    bias: model.formula.bias,
    shift: model.formula.shift,
    own: lanes.source_at(Source { channel, input: :change }),
  }
}

// For each predictor, each channel's tariff.
pub type Pricer { tariffs: List<List<Tariff>>, pub readonly predictors: ProofOnly<List<Predictor>> }
  claim @tariffs.size == @predictors.size
  claim every id, tariffs in @tariffs { are_tariffs_of(tariffs, @predictors[id]) }

pub fn Pricer.new(predictors: [Predictor]) -> Pricer {
  claim result.predictors == predictors

  Pricer {
    tariffs: predictors.map(predictor => tariffs_of(predictor)),
    predictors: proof_only(predictors),
  }
}

fn tariffs_of(predictor: Predictor) -> List<Tariff> {
  claim are_tariffs_of(result, predictor)

  List.filled_by(predictor.channels.size, i => Tariff.of(predictor.channels[i], i))
}

pub fn Pricer.count(self) -> Size { @tariffs.size }

// Whether these are the predictor's prices for the tile's steps from `first` on.
pub spec fn is_priced(prices: Strip, tile: Tile, first: Int, predictor: Predictor) -> Bool {
  every step in 0..strip_steps {
    every k in 0..lane_count {
      prices[step][k]
        == if first + step < tile.rows[k] {
          row_price(tile.grid, predictor, tile.starts[k] + first + step)
        } else {
          0
        }
    }
  }
}

// Prices some steps of the tile under each predictor. Past the grid's last row, every price is 0.
pub simd fn Pricer.price(self, tile: Tile, strip: StripNumber, edit prices: [Strip]) {
  proved require tile.is_loaded()
  claim prices.size >= @count()
  claim every id in 0..@count() {
    is_priced(prices[id], tile, strip * strip_steps, @predictors[id])
  }

  claim every id in @count()..prices.size { prices[id] == (old prices)[id] }

  first = strip * strip_steps
  has_dropout = channels_with_dropouts(tile, first)
  is_even = channels_changing_evenly(tile, first, @tariffs[0]) & ~has_dropout
  for id, tariffs in @tariffs {
    price_strip(
      tariffs,
      proof_only(@predictors[id]),
      tile,
      first,
      has_dropout,
      is_even,
      edit prices[id],
    )
  }
}

inline fn price_strip(
  tariffs: [Tariff],
  predictor: ProofOnly<Predictor>,
  tile: Tile,
  first: FirstStep,
  has_dropout: i32,
  is_even: i32,
  edit prices: Strip,
) {
  proved require tile.is_loaded(), are_tariffs_of(tariffs, predictor)
  proved require marks_dropouts(has_dropout, tile, first),
    marks_even(is_even, tile, first),
    is_even & has_dropout == 0
  claim is_priced(prices, tile, first, predictor)

  var totals = [[i32(0); lane_count]; strip_steps], even_total = i32(0)
  for channel, tariff in tariffs {
    invariant 0 <= even_total
    invariant every step in 0..strip_steps {
      every k in 0..lane_count {
        0 <= totals[step][k]
          and totals[step][k] + even_total
            == readings_price(tile.grid, predictor, tile.starts[k] + first + step, channel)
      }
    }

    spec model = predictor.channels[channel]
    spec before = totals
    spec even_before = even_total
    bit = channel_bit(channel)
    if tariff.count == 0 and is_even & bit != 0 {
      error = tile.planes[tariff.own + first][0] -% (tariff.bias >> tariff.shift)
      token = error_code.token_of(error_code.fold(error))
      proof even_reading_has_one_price(tariff, model, channel, tile, first, has_dropout, is_even)
      even_total = even_total +% tariff.by_token[token / 16][token % 16]
      continue
    }

    errors = tariff.errors(proof_only(model.formula), channel, tile, first)
    if tariff.is_wide or has_dropout & bit != 0 {
      tariff.add_any_prices(proof_only(model.code), errors, tile, first, bit, edit totals)
    } else {
      tariff.add_usual_prices(proof_only(model.code), errors, edit totals)
    }

    prove every step in 0..strip_steps {
      every k in 0..lane_count {
        totals[step][k]
          == before[step][k]
            +% i32(reading_price(tile.grid, model, channel, tile.starts[k] + first + step))
      }
    } by {
      dropout_is_loaded(tile, first, has_dropout, channel, step, k)
    }
  }

  for step in 0..strip_steps {
    for k in 0..lane_count {
      prices[step][k] = if i32(first + step) < tile.rows[k] {
        totals[step][k] +% even_total
      } else {
        0
      }
    }
  }
}

inline fn channels_with_dropouts(tile: Tile, first: FirstStep) -> i32 {
  claim marks_dropouts(result, tile, first)

  var bits = [i32(0); lane_count], all = i32(0)
  for step in 0..strip_steps {
    invariant every done in 0..step {
      every k in 0..lane_count { has_all(bits[k], tile.dropouts[first + done][k]) }
    }

    for k in 0..lane_count { bits[k] |= tile.dropouts[first + step][k] }
  }

  for k in 0..lane_count {
    invariant every done in 0..k { has_all(all, bits[done]) }

    all |= bits[k]
  }

  all
}

// Has a bit for each channel that changes by the same amount all through the strip, as a clock
// does.
inline fn channels_changing_evenly(tile: Tile, first: FirstStep, tariffs: [Tariff]) -> i32 {
  proved require tariffs.size <= 32,
    every channel, tariff in tariffs { tariff.own == changes_at(channel) }
  claim marks_even(result, tile, first)

  var even = i32(0)
  for channel, tariff in tariffs {
    is_even = are_all_equal(tile.planes[tariff.own + first..][..strip_steps])
    spec before = even
    even |= i32(Int(is_even)) <<% (channel & 31)
    prove every other in 0..32 {
      (even & channel_bit(other) != 0)
        == (before & channel_bit(other) != 0 or (is_even and other == channel))
    }
  }

  even
}

inline fn are_all_equal(changes: [Vector]) -> Bool {
  require changes.size == strip_steps
  claim if result {
    every step in 0..strip_steps {
      every k in 0..lane_count { changes[step][k] == changes[0][0] }
    }
  }

  var differences = [i32(0); lane_count], all = i32(0)
  for step in 0..strip_steps {
    invariant every done in 0..step {
      every k in 0..lane_count { differences[k] != 0 or changes[done][k] == changes[0][0] }
    }

    for k in 0..lane_count { differences[k] |= changes[step][k] ^ changes[0][0] }
  }

  for k in 0..lane_count { all |= differences[k] }

  all == 0
}

inline fn Tariff.errors(
  self,
  formula: ProofOnly<Formula>,
  _channel: Int,
  tile: Tile,
  first: FirstStep,
) -> Strip {
  proved require tile.is_loaded(), @has_formula(formula, _channel)
  claim every step in 0..strip_steps {
    every k in 0..lane_count {
      result[step][k]
        == row_prices.error(tile.grid, formula, _channel, tile.starts[k] + first + step)
    }
  }

  var sums = [[@bias; lane_count]; strip_steps]
  for i in 0..@count {
    invariant every step in 0..strip_steps {
      every k in 0..lane_count {
        sums[step][k] == weighted_sum(tile.grid, formula, tile.starts[k] + first + step, i)
      }
    }

    values = tile.planes[@sources[i] + first..][..strip_steps]
    prove every step in 0..strip_steps {
      every k in 0..lane_count {
        values[step][k]
          == row_prices.value(tile.grid, formula.terms[i].source, tile.starts[k] + first + step)
      }
    } by {
      lanes.source_is_loaded(tile, formula.terms[i].source, first + step, k)
    }

    weight = @weights[i]
    for step in 0..strip_steps {
      for k in 0..lane_count { sums[step][k] = sums[step][k] +% weight *% values[step][k] }
    }
  }

  changes = tile.planes[@own + first..][..strip_steps]
  prove every step in 0..strip_steps {
    every k in 0..lane_count {
      changes[step][k] == row_prices.change(tile.grid, _channel, tile.starts[k] + first + step)
    }
  } by {
    lanes.source_is_loaded(tile, Source { channel: _channel, input: :change }, first + step, k)
  }

  var errors = [[i32(0); lane_count]; strip_steps]
  for step in 0..strip_steps {
    invariant every done in 0..step {
      every k in 0..lane_count {
        errors[done][k] == changes[done][k] -% (sums[done][k] >> @shift)
      }
    }

    for k in 0..lane_count {
      errors[step][k] = changes[step][k] -% (sums[step][k] >> @shift)
    }
  }

  errors
}

// A float's exponent and first fraction bit count half octaves, as the tokens from 16 on do.
inline fn half_octaves(number: i32) -> Int { Int(F32(number).bits() >> 22) }

const eight_in_half_octaves = 260

// Half of the first folded error that has the token 31.
const last_large = 1536

inline fn Tariff.add_usual_prices(self, code: ProofOnly<Code>, errors: Strip, edit totals: Strip) {
  proved require @has_prices(code) and not @is_wide
  claim every step in 0..strip_steps {
    every k in 0..lane_count {
      totals[step][k] == (old totals)[step][k] +% i32(code.error_price(errors[step][k]))
    }
  }

  prove every error: i32 {
    usual_price(@small, @large, error) == code.error_price(error)
  } by {
    usual_price_is_right(self, code, error)
  }

  (small, large) = (@small, @large)
  for step in 0..strip_steps {
    invariant every later in step..strip_steps { totals[later] == (old totals)[later] }
    invariant every done in 0..step {
      every k in 0..lane_count {
        totals[done][k] == (old totals)[done][k] +% usual_price(@small, @large, errors[done][k])
      }
    }

    for k in 0..lane_count {
      totals[step][k] = totals[step][k] +% usual_price(small, large, errors[step][k])
    }
  }
}

inline fn usual_price(small: Vector, large: Vector, error: i32) -> i32 {
  half = min(error ^ (error >> 31), last_large)
  if half < 8 { small[error & 15] } else { large[half_octaves(half) & 15] }
}

inline fn Tariff.add_any_prices(
  self,
  code: ProofOnly<Code>,
  errors: Strip,
  tile: Tile,
  first: FirstStep,
  bit: i32,
  edit totals: Strip,
) {
  proved require @has_prices(code)
  claim every step in 0..strip_steps {
    every k in 0..lane_count {
      totals[step][k]
        == (old totals)[step][k]
          +% (if tile.dropouts[first + step][k] & bit != 0 {
            0
          } else {
            i32(code.error_price(errors[step][k]))
          })
    }
  }

  [lowest, low, high, highest] = @by_token
  for step in 0..strip_steps {
    for k in 0..lane_count {
      token = vector_token(errors[step][k])
      at = token & 15
      price = if token < 32 {
        if token < 16 { lowest[at] } else { low[at] }
      } else {
        if token < 48 { high[at] } else { highest[at] }
      }

      is_missing = tile.dropouts[first + step][k] & bit != 0
      totals[step][k] = totals[step][k] +% (if is_missing { 0 } else { price })
    }
  }
}

// The same as error_code.token_of for the folded error, in instructions that vectors have.
pub inline fn vector_token(error: i32) -> i32 {
  claim result == error_code.token_of(error_code.fold(error))

  number = i32(min(error_code.fold(error), 1 << 24))
  proof if number >= 16 { half_octaves_count_tokens(number) }
  if number < 16 { number } else { i32(half_octaves(number)) - (eight_in_half_octaves + 2 - 16) }
}

// Passes each of the band's rows to `visit` with its lane and its prices, a lane's rows in order.
pub inline fn Pricer.visit_rows(self, grid: Grid, band: Band, visit: fn(Int, Size, Vector)) {
  var tile = Tile.new(grid)
  var prices = List.filled(max_predictors, [[i32(0); lane_count]; strip_steps])
  var by_lane = List.filled(strip_steps, [[i32(0); lane_count]; lane_count])
  for first in 0..band.lane_rows() by strip_steps {
    if first % tile_steps == 0 { tile.load(grid, band, first / tile_steps) }
    @price(tile, first % tile_steps / strip_steps, edit prices)
    sort_by_lane(prices, edit by_lane)
    for lane in 0..lane_count {
      start = band.start + lane * band.lane_rows() + first
      for row in start..min(start + strip_steps, grid.rows) {
        visit(lane, row, by_lane[row - start][lane])
      }
    }
  }
}

simd fn sort_by_lane(prices: [Strip], edit by_lane: [Square]) {
  require prices.size == max_predictors, by_lane.size <= strip_steps
  claim every step, square in by_lane {
    every lane in 0..lane_count {
      every id in 0..max_predictors { square[lane][id] == prices[id][step][lane] }
    }
  }

  for step, edit square in by_lane {
    var by_predictor = [[i32(0); lane_count]; max_predictors]
    for id in 0..max_predictors { by_predictor[id] = prices[id][step] }
    turned = lanes.transposed(by_predictor)
    for lane in 0..lane_count { square[lane] = turned[lane] }
  }
}

pub fn Pricer.price_rows(self, grid: Grid) -> List<RowPrices> {
  claim result == price_table(grid, @predictors)

  spec table = price_table(grid, @predictors)
  var prices = List.filled(grid.rows, [Price(0); max_predictors])
  band = lanes.bands(grid.rows, 4).first() else return prices
  prices.parallel_chunks(band.rows(), (start, edit own) => {
    invariant every row in 0..min(start, grid.rows) { prices[row] == table[row] }

    @price_band(grid, Band { start, tiles: band.tiles }, edit own)
  })

  prices
}

// `rows` is those of the band's rows that the grid has.
fn Pricer.price_band(self, grid: Grid, band: Band, edit rows: [RowPrices]) {
  require band.tiles > 0, rows.size <= band.rows(), band.start + rows.size <= grid.rows
  spec table = price_table(grid, @predictors)
  claim every at in 0..rows.size { rows[at] == table[band.start + at] }

  lane_rows = band.lane_rows()
  var tile = Tile.new(grid)
  var prices = List.filled(max_predictors, [[i32(0); lane_count]; strip_steps])
  var by_lane = List.filled(strip_steps, [[i32(0); lane_count]; lane_count])
  for number in 0..band.tiles {
    invariant every id in @count()..max_predictors {
      prices[id] == [[i32(0); lane_count]; strip_steps]
    }

    tile.load(grid, band, number)
    for strip in 0..tile_strips {
      invariant every at in 0..rows.size {
        at % lane_rows >= number * tile_steps + strip * strip_steps
          or rows[at] == table[band.start + at]
      }

      first = number * tile_steps + strip * strip_steps
      @price(tile, strip, edit prices)
      sort_by_lane(prices, edit by_lane)
      store_by_row(by_lane, lane_rows, first, edit rows)
      prove every at in 0..rows.size {
        if first <= at % lane_rows < first + strip_steps { rows[at] == table[band.start + at] }
      } by {
        lanes.place_in_band(band, at)
      }
    }
  }
}

// Stores a strip whose steps start `first` rows into each lane.
inline fn store_by_row(by_lane: [Square], lane_rows: Size, first: Size, edit rows: [RowPrices]) {
  require by_lane.size == strip_steps,
    first + strip_steps <= lane_rows,
    rows.size <= lane_count * lane_rows
  claim every at in 0..rows.size {
    if first <= at % lane_rows < first + strip_steps {
      at / lane_rows < lane_count and every id in 0..max_predictors {
        rows[at][id] == by_lane[at % lane_rows - first][at / lane_rows][id]
      }
    } else {
      rows[at] == (old rows)[at]
    }
  }

  for lane in 0..lane_count {
    start = lane * lane_rows + first
    for row in start..min(start + strip_steps, rows.size) {
      rows[row] = as_prices(by_lane[row - start][lane])
    }
  }
}

inline fn as_prices(vector: Vector) -> RowPrices {
  claim every id in 0..max_predictors { result[id] == vector[id] }

  var prices: RowPrices = [0; max_predictors]
  for id, price in vector { prices[id] = price }
  prices
}
