// Why the tariffs' tables and shortcuts give the coder's prices.
part of pricing

spec fn changes_at(channel: Int) -> Int {
  if 0 <= channel < 32 { lanes.source_at(Source { channel, input: :change }) } else { 0 }
}

spec fn Tariff.has_prices(self, code: Code) -> Bool {
  @is_wide == (code.size > 31)
    and (every token in 0..escape + 1 {
      @by_token[token / 16][token % 16] == code.price(u8(token))
    })
    and every token in 0..16 {
      @small[error_code.unfold(u32(token)) & 15] == @by_token[0][token]
        and @large[(eight_in_half_octaves + token) % 16] == @by_token[1][token]
    }
}

spec fn Tariff.has_formula(self, formula: Formula, channel: Int) -> Bool {
  0 <= channel < 32
    and @own == changes_at(channel)
    and @bias == formula.bias
    and @shift == formula.shift
    and @count == formula.terms.size
    and every i, term in formula.terms {
      @sources[i] == lanes.source_at(term.source) and @weights[i] == term.weight
    }
}

spec fn are_tariffs_of(tariffs: [Tariff], predictor: Predictor) -> Bool {
  tariffs.size == predictor.channels.size and every channel, tariff in tariffs {
    tariff.has_prices(predictor.channels[channel].code)
      and tariff.has_formula(predictor.channels[channel].formula, channel)
  }
}

spec fn has_all(bits: i32, part: i32) -> Bool { bits & part == part }

// Whether every channel that has a dropout in the strip has a bit.
spec fn marks_dropouts(bits: i32, tile: Tile, first: FirstStep) -> Bool {
  every step in 0..strip_steps {
    every k in 0..lane_count { has_all(bits, tile.dropouts[first + step][k]) }
  }
}

spec fn changes_evenly(tile: Tile, first: FirstStep, channel: Int) -> Bool {
  at = changes_at(channel) + first
  at + strip_steps <= tile.planes.size and every step in 0..strip_steps {
    every k in 0..lane_count { tile.planes[at + step][k] == tile.planes[at][0] }
  }
}

// Whether every channel that has a bit changes evenly.
spec fn marks_even(bits: i32, tile: Tile, first: FirstStep) -> Bool {
  every channel in 0..32 {
    if bits & channel_bit(channel) != 0 { changes_evenly(tile, first, channel) }
  }
}

proof fn dropout_is_loaded(
  tile: Tile,
  first: FirstStep,
  has_dropout: i32,
  channel: Int,
  step: Int,
  k: Int,
) {
  require tile.is_loaded(), marks_dropouts(has_dropout, tile, first)
  require 0 <= channel < 32, 0 <= step < strip_steps, 0 <= k < lane_count

  spec is_dropout = tile.grid.is_dropout(channel, tile.starts[k] + first + step)
  claim is_dropout == (tile.dropouts[first + step][k] & channel_bit(channel) != 0)
  claim if is_dropout { has_dropout & channel_bit(channel) != 0 }
}

proof fn even_reading_has_one_price(
  tariff: Tariff,
  model: ChannelModel,
  channel: Int,
  tile: Tile,
  first: FirstStep,
  has_dropout: i32,
  is_even: i32,
) {
  require tile.is_loaded(), tariff.has_formula(model.formula, channel), tariff.count == 0
  require marks_dropouts(has_dropout, tile, first), marks_even(is_even, tile, first)
  require is_even & has_dropout == 0,
    is_even & channel_bit(channel) != 0,
    tariff.own + first < tile.planes.size

  spec error = tile.planes[tariff.own + first][0] -% (tariff.bias >> tariff.shift)
  claim every step in 0..strip_steps {
    every k in 0..lane_count {
      reading_price(tile.grid, model, channel, tile.starts[k] + first + step)
        == model.code.error_price(error)
    }
  } by {
    prove has_dropout & channel_bit(channel) == 0
    dropout_is_loaded(tile, first, has_dropout, channel, step, k)
    lanes.source_is_loaded(tile, Source { channel, input: :change }, first + step, k)
  }
}

// Each of these numbers is a float exactly, so its first two bits are the float's.
proof fn half_octave_is_exact(number: i32, extra: Int, top: Int) {
  require 2 <= extra <= 22, 2 <= top <= 3, top << extra <= number < (top + 1) << extra
  claim half_octaves(number) == 254 + 2 * extra + top

  prove every e in 2..23 {
    half_octaves(i32(2 << e)) == 256 + 2 * e
      and half_octaves(i32((3 << e) - 1)) == 256 + 2 * e
      and half_octaves(i32(3 << e)) == 257 + 2 * e
      and half_octaves(i32((4 << e) - 1)) == 257 + 2 * e
  }

  if top == 2 {
    half_octaves_never_fall(i32(2 << extra), number)
    half_octaves_never_fall(number, i32((3 << extra) - 1))
  } else {
    half_octaves_never_fall(i32(3 << extra), number)
    half_octaves_never_fall(number, i32((4 << extra) - 1))
  }
}

proof fn half_octaves_never_fall(a: i32, b: i32) {
  require 0 < a <= b
  claim half_octaves(a) <= half_octaves(b)

  prove 0.0 < F32(a) <= F32(b)
}

proof fn half_octaves_count_tokens(number: i32) {
  require 16 <= number <= 1 << 24
  claim half_octaves(number) == error_code.token_of(u32(number)) + 246

  if number == 1 << 24 { return }
  extra = u32(number).bit_width() - 2
  top = Int(u32(number) >> extra)
  half_octave_is_exact(number, extra, top)
}

proof fn usual_price_is_right(tariff: Tariff, code: Code, error: i32) {
  require tariff.has_prices(code) and not tariff.is_wide
  claim usual_price(tariff.small, tariff.large, error) == code.error_price(error)

  half = min(error ^ (error >> 31), last_large)
  token = Int(error_code.token_of(error_code.fold(error)))
  if half < 8 {
    prove 0 <= token < 16 and error_code.unfold(u32(token)) == error by bits
    prove tariff.by_token[token / 16][token % 16] == code.price(u8(token))
  } else {
    extra = u32(half).bit_width() - 2
    top = Int(u32(half) >> extra)
    half_octave_is_exact(half, extra, top)
    prove token >= 16 and min(token, 31) == 2 * extra + top + 10 by bits
    near = min(token, 31)
    prove tariff.by_token[near / 16][near % 16] == code.price(u8(near))
  }
}
