// Reads a few hundred of a column's cells at once, in vectors. It knows only the usual spelling of
// a reading, with all of its places shown, and marks any other cell for `Notation.read`.
import ./divisor { Divisor }
import ./notation { Notation }

pub const tile_rows = 256

// The point has to be in a cell's last eight bytes.
pub const max_places = 7

pub type TileRows = Int where 1 <= it <= tile_rows
type Group = Int where 0 <= it < tile_rows / 8

// The caller fills in `sizes`, `low` with the eight bytes up to each cell's end, and for
// `read_long`, `high` with the eight before those. Reading uses them up.
pub data CellTile {
  low: [u8; 8 * tile_rows] = [0; 8 * tile_rows],
  high: [u64; tile_rows] = [0; tile_rows],
  sizes: [u16; tile_rows] = [0; tile_rows],
  levels: [i32; tile_rows] = [0; tile_rows],
  is_unusual: [u8; tile_rows] = [0; tile_rows],
}

// What the last eight bytes of a usual cell look like.
data Shape {
  has_point: Bool,
  zeros: u64,     // The text when every digit is 0. Taking it away leaves the digits' values.
  headroom: u64,  // Adding this sets a byte's top bit if it's more than its place allows.
  before_point: u64,
  least_last: u64,  // Any less means that the last place is a zero which would have been dropped.
  shortest_bits: Int where 0 <= it <= 128,  // A cell of this size has one digit before the point.
}

const all_zeros: u64 = 0x3030_3030_3030_3030
const digit_headroom: u64 = 0x7676_7676_7676_7676
const top_bits: u64 = 0x8080_8080_8080_8080

inline fn Shape.of(notation: Notation) -> Shape {
  require notation.places <= max_places

  has_point = notation.places > 0
  point = u64(Int(has_point)) << (56 - 8 * notation.places)
  Shape {
    has_point,
    zeros: all_zeros - point * u64('0' - notation.spelling.mark()),
    headroom: digit_headroom + point * 9,
    before_point: if has_point { point - 1 } else { 0 },
    least_last: if notation.min_places == notation.places { 0 } else { 1 << 56 },
    shortest_bits: 8 * (notation.places + Int(has_point) + 1),
  }
}

inline fn Shape.without_point(self, values: u64) -> u64 {
  (values & ~@before_point) | ((values & @before_point) <<% 8)
}

inline fn are_in_range(values: u64, headroom: u64) -> Bool {
  ((values +% headroom) | values) & top_bits == 0
}

// Whether every cell is in `low`, and any reading there would be within reach of the origin.
pub simd fn CellTile.is_short(self, rows: TileRows, notation: Notation, origin: Int) -> Bool {
  var longest: u16 = 0
  for row in 0..rows { longest = max(longest, @sizes[row]) }
  longest <= 8 and -2_000_000_000 <= origin <= 2_000_000_000 and notation.step < 1 << 32
}

// As the first of eight digits, this makes 10^8.
const too_large: u64 = 10

// Reads cells that are short. It takes a negative one to be unusual.
pub simd fn CellTile.read_short(edit self, rows: TileRows, notation: Notation) {
  shape = Shape.of(notation)
  for group in 0..rows.ceil_div(8) {
    var digits = [u64(0); 8]
    for k in 0..8 {
      bits = 8 * u64(@sizes[8 * group + k])
      unused = Int((0 -% bits) & 56)
      cell = (@low.load_le64(64 * group + 8 * k) ^ shape.zeros) >> unused
      values = cell <<% unused
      least_bits = u64(shape.shortest_bits)
      most_bits = if cell & 0xff == 0 { least_bits } else { 64 }
      digits[k] = if are_in_range(values, shape.headroom) {
        shape.without_point(values)
      } else {
        too_large
      }

      if values < shape.least_last { digits[k] = too_large }
      if bits < least_bits { digits[k] = too_large }
      if bits > most_bits { digits[k] = too_large }
    }

    for k in 0..8 { @low.store_le64(64 * group + 8 * k, digits[k]) }
  }

  divisor = Divisor.of(notation.step)
  for pair in 0..rows.ceil_div(16) {
    (first, second) = (fours_at(@low, 2 * pair), fours_at(@low, 2 * pair + 1))
    var fours = [i16(0); 32], levels = [u32(0); 16], is_unusual = [u32(0); 16]
    for k in 0..32 {
      fours[k] = i16.wrap(if k < 16 { first[k % 16] } else { second[k % 16] })
    }

    for k in 0..16 {
      number = u32.wrap(i32(fours[2 * k]) *% 10_000 +% i32(fours[2 * k + 1]))
      (level, is_on_step) = divisor.divide_u32(number)
      levels[k] = level
      is_unusual[k] = if is_on_step and number < 100_000_000 { 0 } else { 1 }
    }

    for k in 0..16 { @levels[16 * pair + k] = i32.wrap(levels[k]) }
    for k in 0..16 { @is_unusual[16 * pair + k] = u8.wrap(is_unusual[k]) }
  }
}

// Joins eight cells' digits into twos, and those into fours.
inline fn fours_at(digits: [u8; 8 * tile_rows], group: Group) -> [i32; 16] {
  var twos = [i16(0); 32], fours = [i32(0); 16]
  for k in 0..32 {
    twos[k] = i16.wrap((digits.load_le16(64 * group + 2 * k) *% ((10 << 8) + 1)) >> 8)
  }

  for k in 0..16 { fours[k] = i32(twos[2 * k]) *% 100 +% i32(twos[2 * k + 1]) }
  fours
}

// These are set in the first byte of `low`, beside its digit.
const unusual_flag: u64 = 0x80
const negative_flag: u64 = 0x40

// Reads cells of up to 16 bytes, of either sign.
pub simd fn CellTile.read_long(edit self, rows: TileRows, notation: Notation, origin: Int) {
  shape = Shape.of(notation)
  for group in 0..rows.ceil_div(8) { @check_long(shape, group) }

  divisor = Divisor.of(notation.step)
  high_unit: u64 = if shape.has_point { 10_000_000 } else { 100_000_000 }
  for group in 0..rows.ceil_div(8) {
    var readings = [0; 8], is_unusual = [u64(0); 8]
    for k in 0..8 {
      low = @low.load_le64(64 * group + 8 * k)
      digits = low & ~(unusual_flag | negative_flag)
      (size, is_on_step) =
        divisor.divide(value_of(@high[8 * group + k]) *% high_unit +% value_of(digits))
      readings[k] = if low & negative_flag != 0 { 0 -% Int.wrap(size) } else { Int.wrap(size) }
      is_unusual[k] = if is_on_step { (low & unusual_flag) >> 7 } else { 1 }
      if u64.wrap(readings[k] -% origin +% (1 << 31)) >= 1 << 32 { is_unusual[k] = 1 }
      if low & negative_flag != 0 and size == 0 { is_unusual[k] = 1 }
    }

    for k in 0..8 { @levels[8 * group + k] = i32.wrap(readings[k]) }
    for k in 0..8 { @is_unusual[8 * group + k] = u8.wrap(is_unusual[k]) }
  }
}

// Leaves only the values of the digits, with zeros before them, and the flags.
inline fn CellTile.check_long(edit self, shape: Shape, group: Group) {
  var lows = [u64(0); 8], highs = [u64(0); 8]
  for k in 0..8 {
    low = @low.load_le64(64 * group + 8 * k) ^ shape.zeros
    high = @high[8 * group + k] ^ all_zeros
    with_sign = 8 * Int(@sizes[8 * group + k])
    is_negative = byte_before_end(low, high, with_sign) == u64('-' ^ '0')
    bits = if is_negative { with_sign - 8 } else { with_sign }
    kept = u64.max_value() <<% (-bits & 56)
    values = if bits > 64 { low } else { low & kept }
    highs[k] = if bits > 64 { high & kept } else { 0 }
    most_bits = if byte_before_end(low, high, bits) == 0 { shape.shortest_bits } else { 128 }

    lows[k] = shape.without_point(values) | (if is_negative { negative_flag } else { 0 })
    if not are_in_range(values, shape.headroom) { lows[k] = unusual_flag }
    if not are_in_range(highs[k], digit_headroom) { lows[k] = unusual_flag }
    if values < shape.least_last { lows[k] = unusual_flag }
    if bits < shape.shortest_bits { lows[k] = unusual_flag }
    if bits > most_bits { lows[k] = unusual_flag }
    if with_sign > 128 { lows[k] = unusual_flag }
  }

  for k in 0..8 { @low.store_le64(64 * group + 8 * k, lows[k]) }
  for k in 0..8 { @high[8 * group + k] = highs[k] }
}

inline fn byte_before_end(low: u64, high: u64, bits: Int) -> u64 {
  ((if bits > 64 { high } else { low }) >> (-bits & 56)) & 0xff
}

// Joins eight digits, with the first lowest, into twos, fours and then one number.
pub inline fn value_of(digits: u64) -> u64 {
  twos = ((digits *% ((10 << 8) + 1)) >> 8) & 0x00ff_00ff_00ff_00ff
  fours = ((twos *% ((100 << 16) + 1)) >> 16) & 0x0000_ffff_0000_ffff
  (fours *% ((10_000 << 32) + 1)) >> 32
}
