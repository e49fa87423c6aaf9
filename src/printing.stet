// Prints a sheet as the text that it was parsed from.
//
// It takes a tile of rows at a time. Each column is spelled in vectors, as a few pieces of up to
// eight bytes, and then the pieces are strung together. Times and unusual numbers are spelled one
// at a time, and a tile with a long dropout is left to `Layout.print_row`.
import ./notation { Notation }
import ./sheet {
  Column, DropoutCursor, Dropout, Layout, Sheet, are_in_order, is_ahead, max_channels,
}
import ./times { Time }

const tile_rows = 256
const eight_digits = 100_000_000

type TileRows = Int where 1 <= it <= tile_rows

// A piece has at most eight bytes, but that's only tested. So there's room for any size of four
// bits.
const piece_room = 16

type PieceSize = u8 where it < piece_room

// For each row of a tile, some text, with its first byte lowest.
data Pieces {
  words: [u64; tile_rows] = [0; tile_rows],
  sizes: [PieceSize; tile_rows] = [0; tile_rows],
}

// The most pieces that a cell and its ending take.
const cell_pieces = 5

// Text that's the same in every row.
data Constant { word: u64 = 0, size: Int where 0 <= it <= 3 = 0 }

const quote = Constant { word: '"', size: 1 }

// What follows a cell's digits: any quote, and then the ending.
fn closing(notation: Notation, ending: Str) -> Constant {
  require ending.size <= 2

  word = ending.bytes.load_le64_padded()
  if not notation.spelling.is_quoted { return Constant { word, size: ending.size } }
  Constant { word: (word <<% 8) | quote.word, size: ending.size + 1 }
}

fn Pieces.fill(edit self, text: Constant) {
  @words.fill(text.word)
  @sizes.fill(u8(text.size))
}

pub data WrongSize {}

// Fails if the text isn't `size` bytes long, without ever holding more than that.
pub fn print(layout: Layout, sheet: Sheet, size: Size) -> List<u8> {
  proved require sheet.is_whole(layout.notations.size)

  var printer = Printer { size, all_times: layout.times_in(sheet) }, row: Size = 0
  printer.text.reserve_exact(size)
  for aside in sheet.asides {
    printer.print_rows(layout, sheet, row, aside.row)
    add_within(size, edit printer.text, aside.text)
    row = aside.row
  }

  printer.print_rows(layout, sheet, row, sheet.rows)
  if printer.text.size != size { fail WrongSize {} }
  take printer.text
}

type Printer {
  size: Size,
  text: List<u8> = [],
  all_times: List<List<Time>>,
  cursor: DropoutCursor = [0; max_channels],
  pieces: List<Pieces> = [],
  tile: List<u8> = [],
  line: List<u8> = [],
}

fn add_within(size: Size, edit text: List<u8>, more: [u8]) {
  if more.size > size - text.size { fail WrongSize {} }
  text.extend(more)
}

fn Printer.print_rows(edit self, layout: Layout, sheet: Sheet, first: Size, end: Size) {
  proved require sheet.is_whole(layout.notations.size),
    first <= end <= sheet.rows,
    sheet.is_at(@cursor, first),
    @all_times.size == sheet.columns.size
  claim if succeeds { sheet.is_at(@cursor, end) }

  for start in first..end by tile_rows {
    invariant sheet.is_at(@cursor, min(start, end))

    rows = min(tile_rows, end - start)
    if spell_tile(layout, sheet, @all_times, start, rows, edit @cursor, edit @pieces)
        is some(count) {
      @tile.grow_to(piece_room * tile_rows * count, 0)
      size = string_together(@pieces[..count], rows, edit @tile)
      add_within(@size, edit @text, @tile[..size])
      continue
    }

    for row in start..start + rows {
      invariant sheet.is_at(@cursor, row)

      @line.clear()
      layout.print_row(sheet, @all_times, row, edit @cursor, edit @line)
      add_within(@size, edit @text, @line)
    }
  }
}

// Returns how many pieces each row has, or else none, with the cursor as it was.
fn spell_tile(
  layout: Layout,
  sheet: Sheet,
  all_times: [List<Time>],
  start: Size,
  rows: TileRows,
  edit cursor: DropoutCursor,
  edit pieces: List<Pieces>,
) -> Size? {
  proved require sheet.is_whole(layout.notations.size),
    start + rows <= sheet.rows,
    sheet.is_at(cursor, start),
    all_times.size == sheet.columns.size
  claim never panics
  claim terminates
  claim if result is some(count) {
    count <= min(pieces.size, cell_pieces * max_channels) and sheet.is_at(cursor, start + rows)
  } else {
    cursor == old cursor
  }

  var count: Size = 0, after = cursor
  for channel, column in sheet.columns {
    invariant count <= min(pieces.size, cell_pieces * channel)

    while pieces.size < count + cell_pieces { pieces.push(Pieces {}) }
    (notation, ending) = (layout.notations[channel], layout.ending(channel))
    edit room = pieces[count..count + cell_pieces]
    (levels, own_times) = (column.levels[start..start + rows], all_times[channel][..])
    has_times = start + rows + own_times.size > sheet.rows
    used = if not has_times
        and spell_numbers(notation, column, levels, ending, edit room) is some(n) {
      n
    } else {
      try spell_singly(notation, column, own_times, start, rows, ending, edit room)
    }

    after[channel] =
      try spell_dropouts(column.dropouts, after[channel], ending, start, rows, edit room[..used])
    count += used
  }

  cursor = after
  count
}

// Returns how many pieces it took, or none if the numbers are unusual.
fn spell_numbers(
  notation: Notation,
  column: Column,
  levels: [i32],
  ending: Str,
  edit pieces: [Pieces],
) -> Size? {
  require levels.size <= tile_rows, ending.size <= 2, pieces.size == cell_pieces
  claim never panics
  claim if result is some(count) { count <= cell_pieces }

  tail = closing(notation, ending)
  is_joined = notation.places + 1 + tail.size <= 8
  plan = try Plan.of(notation, column, levels, if is_joined { tail } else { Constant {} })
  first = Int(notation.spelling.is_quoted)
  end = first + plan.piece_count()
  if first > 0 { pieces[0].fill(quote) }
  plan.spell(levels, edit pieces[first..end])
  if is_joined { return end }
  pieces[end].fill(tail)
  end + 1
}

// Spells the cells one after another, and then cuts them into pieces. Returns how many it took, or
// none if a cell can't be spelled.
fn spell_singly(
  notation: Notation,
  column: Column,
  own_times: [Time],
  start: Size,
  rows: TileRows,
  ending: Str,
  edit pieces: [Pieces],
) -> Size? {
  require start + rows <= column.levels.size, pieces.size == cell_pieces
  claim never panics
  claim if result is some(count) { count <= cell_pieces }

  var text = List<u8>(), starts: [Size; tile_rows + 1] = [0; tile_rows + 1], longest = 0
  text.reserve(8 * cell_pieces * (rows + 1))
  for row in 0..rows {
    column.write(notation, own_times, start + row, edit text) catch _ { return none }
    for byte in ending.bytes { text.push(byte) }
    starts[row + 1] = text.size
    longest = max(longest, text.size - starts[row])
  }

  if longest > 8 * cell_pieces { return none }
  text.grow_by(8 * cell_pieces, 0)
  count = longest.ceil_div(8)
  for i, edit piece in pieces[..count] {
    for row in 0..rows {
      piece.words[row] = try text.le64(starts[row] + 8 * i)
      piece.sizes[row] = u8((starts[row + 1] - starts[row] - 8 * i).clamp(0, 8))
    }
  }

  count
}

// Returns the cursor after the tile, or none if a text doesn't fit.
inline fn spell_dropouts(
  dropouts: [Dropout],
  cursor: Size,
  ending: Str,
  start: Size,
  rows: TileRows,
  edit pieces: [Pieces],
) -> Size? {
  proved require are_in_order(dropouts, 1 << 56),
    is_ahead(dropouts, cursor, start),
    pieces.size <= cell_pieces
  claim never panics
  claim if result is some(after) { is_ahead(dropouts, after, start + rows) }

  for at in cursor..dropouts.size {
    dropout = dropouts[at]
    if dropout.start >= start + rows { return at }
    if not spell_dropout(dropout, ending, start, rows, edit pieces) { return none }
    if dropout.end > start + rows { return at }
  }

  dropouts.size
}

// Returns false if the text doesn't fit in these pieces.
fn spell_dropout(
  dropout: Dropout,
  ending: Str,
  start: Size,
  rows: TileRows,
  edit pieces: [Pieces],
) -> Bool {
  require pieces.size <= cell_pieces,
    dropout.start < start + rows,
    max(dropout.start, start) < dropout.end

  size = dropout.text.size + ending.size
  if size > 8 * pieces.size { return false }

  var text = [u8(0); 8 * cell_pieces]
  text[..dropout.text.size].copy_from(dropout.text)
  text[dropout.text.size..size].copy_from(ending.bytes)
  (first, end) = (max(dropout.start - start, 0), min(dropout.end - start, rows))
  for i, edit piece in pieces {
    piece.words[first..end].fill(text.load_le64(8 * i))
    piece.sizes[first..end].fill(u8((size - 8 * i).clamp(0, 8)))
  }

  true
}

// Each piece is stored as a whole word, and the next one overwrites what was to spare.
simd fn string_together(pieces: [Pieces], rows: TileRows, edit text: [u8]) -> Size {
  require piece_room * tile_rows * pieces.size <= text.size
  claim never panics
  claim result <= text.size

  match pieces.size {
    4 => string_each(pieces[..4], rows, edit text)  // A loop of a known length is unrolled.
    5 => string_each(pieces[..5], rows, edit text)
    6 => string_each(pieces[..6], rows, edit text)
    7 => string_each(pieces[..7], rows, edit text)
    8 => string_each(pieces[..8], rows, edit text)
    else => string_each(pieces, rows, edit text)
  }
}

inline fn string_each(pieces: [Pieces], rows: TileRows, edit text: [u8]) -> Size {
  require piece_room * tile_rows * pieces.size <= text.size
  claim result <= text.size

  var at: Size = 0
  for row in 0..rows {
    invariant at <= piece_room * row * pieces.size

    for piece in pieces {
      text.store_le64(at, piece.words[row])
      at += piece.sizes[row]
    }
  }

  at
}

// How to spell one column of a tile. A cell's digits, read without the point, are `prefix` and then
// the last eight, which are `level * step + offset`.
data Plan {
  prefix: Int where it < eight_digits,  // It's 0 unless the numbers are long, as a clock's may be.
  step: i32,
  offset: i32,
  places: Int where 0 <= it <= 6,
  spare_places: Int where 0 <= it <= 6,  // How many zeros may be dropped from the end.
  has_negatives: Bool,
  has_four_digits: Bool,  // Whether every number is from 0 to 9,999.
  is_short: Bool,         // Whether a cell and its ending fit in one piece.
  mark: u8,
  ending: Constant,
}

fn Plan.of(notation: Notation, column: Column, levels: [i32], ending: Constant) -> Plan? {
  claim never panics

  base = i32.wrap(column.base())
  (lowest, highest) = range_around(base, levels)
  low = try (try column.base().checked_add(lowest)).checked_mul(notation.step)
  high = try (try column.base().checked_add(highest)).checked_mul(notation.step)
  prefix = high / eight_digits
  if low <= -eight_digits / 10 or low / eight_digits != prefix or prefix >= eight_digits {
    return none
  }

  if notation.places > 6 { return none }
  digits = max(max(max(high, -low), 1).ilog10(), notation.places) + 1
  step = i32.wrap(notation.step)
  Plan {
    prefix,
    step,
    offset: i32.wrap(low - prefix * eight_digits) -% (base +% lowest) *% step,
    places: notation.places,
    spare_places: notation.places - notation.min_places,
    has_negatives: low < 0,
    has_four_digits: low >= 0 and high < 10_000,
    is_short: Int(low < 0) + digits + Int(notation.places > 0) + ending.size <= 8,
    mark: notation.spelling.mark(),
    ending,
  }
}

simd fn range_around(base: i32, levels: [i32]) -> (i32, i32) {
  var lowest = i32.max_value(), highest = i32.min_value()
  for level in levels {
    (lowest, highest) = (min(lowest, level -% base), max(highest, level -% base))
  }

  (lowest, highest)
}

fn Plan.piece_count(self) -> Size {
  if @is_short { 1 } else { 2 + Int(@prefix > 0) }
}

// A cell that isn't short has a piece for any prefix, one up to the point, and one for the rest.
// The work is done in short passes, because one long one spends most of its time waiting.
simd fn Plan.spell(self, levels: [i32], edit pieces: [Pieces]) {
  require levels.size <= tile_rows, pieces.size == @piece_count()
  claim never panics

  last = pieces.size - 1
  @find_digits(levels, edit pieces[last].words)
  if @is_short {
    edit cells = pieces[0]
    for group in 0..levels.size.ceil_div(8) {
      (wholes, fractions) = (@wholes(cells, group), @fractions(cells, group))
      wholes.followed_by(fractions).store(edit cells, group)
    }

    return
  }

  pieces.edit_two(last - 1, last, (edit before, edit after) => {
    for group in 0..levels.size.ceil_div(8) {
      @wholes(after, group).store(edit before, group)
      @fractions(after, group).store(edit after, group)
    }
  })

  if @prefix > 0 {
    prefix = "{@prefix}"
    pieces[0].words.fill(prefix.bytes.load_le64_padded())
    pieces[0].sizes.fill(u8(prefix.size))
  }
}

// A negative number has at most seven digits, and this is set in its first byte.
const sign_flag: u64 = 0x10

// Gives each row its last eight digits, one in each byte, with the first lowest.
inline fn Plan.find_digits(self, levels: [i32], edit words: [u64; tile_rows]) {
  require levels.size <= tile_rows

  if @has_four_digits {
    for i, level in levels {
      words[i] = u64(four_digits(u32.wrap(level *% @step +% @offset))) << 32
    }

    return
  }

  for i, level in levels {
    number = level *% @step +% @offset
    size = u32.wrap(max(number, 0 -% number))
    high = size / 10_000
    first = four_digits(high) | (if number < 0 { u32(sign_flag) } else { 0 })
    words[i] = u64(first) | (u64(four_digits(size -% high *% 10_000)) << 32)
  }
}

// Each step cuts every group of digits in two, and divides by multiplying.
inline fn four_digits(number: u32) -> u32 {
  hundreds = (number *% 5243) >> 19
  twos = (number <<% 16) -% hundreds *% ((100 << 16) - 1)
  tens = ((twos *% 103) >> 10) & 0xf_000f
  (twos <<% 8) -% tens *% ((10 << 8) - 1)
}

// Eight rows' pieces in vectors, with their sizes in bits.
data Eight { words: [u64; 8] = [0; 8], bits: [u64; 8] = [0; 8] }

type Group = Int where 0 <= it < tile_rows / 8

const zeros: u64 = 0x3030_3030_3030_3030

// Spells what's before the point. Zeros at the start are dropped, but for the last.
inline fn Plan.wholes(self, digits: Pieces, group: Group) -> Eight {
  whole_bits = 64 - 8 * @places
  first_kept = if @prefix > 0 { u64(1) } else { u64(1) << (whole_bits - 8) }
  whole_mask = u64.max_value() >> (8 * @places)
  var wholes = Eight {}
  for k in 0..8 {
    word = digits.words[8 * group + k]
    dropped = ((word & ~sign_flag) | first_kept).trailing_zeros() & 56
    wholes.words[k] = ((word | zeros) & whole_mask) >> dropped
    wholes.bits[k] = u64(whole_bits) -% u64(dropped)
  }

  if @has_negatives {
    for k in 0..8 {
      is_negative = digits.words[8 * group + k] & sign_flag != 0
      wholes.words[k] = if is_negative { (wholes.words[k] <<% 8) | '-' } else { wholes.words[k] }
      wholes.bits[k] = if is_negative { wholes.bits[k] +% 8 } else { wholes.bits[k] }
    }
  }

  wholes
}

// Spells the point, the places and the ending.
inline fn Plan.fractions(self, digits: Pieces, group: Group) -> Eight {
  var fractions = Eight {}
  if @spare_places == 0 {
    for k in 0..8 {
      (fractions.words[k], fractions.bits[k]) = @fraction(digits.words[8 * group + k], 8 * @places)
    }
  } else {
    for k in 0..8 {
      word = digits.words[8 * group + k]
      shown = 8 * @places - min(word.leading_zeros() & 120, 8 * @spare_places)
      (fractions.words[k], fractions.bits[k]) = @fraction(word, shown)
    }
  }

  fractions
}

// The last digit before the point makes room for the point itself.
inline fn Plan.fraction(self, digits: u64, shown_bits: Int) -> (u64, u64) {
  bits = (if shown_bits == 0 { 0 } else { shown_bits +% 8 }) & 63
  text = (((digits | zeros) >> (56 - 8 * @places)) & ~u64(255)) | u64(@mark)
  ((text & ~(u64.max_value() <<% bits)) | (@ending.word <<% bits), u64(bits + 8 * @ending.size))
}

inline fn Eight.followed_by(self, rest: Eight) -> Eight {
  var both = Eight {}
  for k in 0..8 {
    both.words[k] = @words[k] | (rest.words[k] <<% Int(@bits[k] & 63))
  }

  for k in 0..8 { both.bits[k] = @bits[k] +% rest.bits[k] }
  both
}

inline fn Eight.store(self, edit pieces: Pieces, group: Group) {
  for k in 0..8 { pieces.words[8 * group + k] = @words[k] }
  for k in 0..8 { pieces.sizes[8 * group + k] = u8.wrap(@bits[k] >> 3) & 15 }
}
