// Writes an archive as bytes, and reads it back. Numbers are LEB128 varints, in zigzag form if they
// can be negative, and a text is its size and then its bytes.
//
//   file       "TRPK", the version, a layout, a count of predictors and each one, a count of
//              blocks and each one, and then the CRC-32 of all that, in four bytes, lowest first
//   layout     twice the separator's number, plus 1 for CR LF, a count of channels, and each one's
//              notation
//   notation   its style (places + 18 * (role + 3 * the spelling's id)) plus 1080 if it has a marker,
//              min_places, step, and any marker
//   predictor  for each channel: the shift, the bias, a count of terms, each one's source
//              (4 * channel + input) and weight, a count of tokens, and each one's share
//   block      the size of its text, a count of rows, each column, a count of asides and each one,
//              the switches, and the errors as a text (see ans.stet)
//   column     1 if it has an origin plus 2 if it has anchors, any origin, any count of anchors and
//              each one, and then a count of dropouts and each one
//   anchor     4 times the rows between it and the last one, plus 1 if it counts from the one before
//              that, plus 2 if its zone is another, then the ticks since, and any zone
//   dropout    the rows since the last one ended, its rows, and then its text: twice the count of
//              new bytes, plus 1 if a count of bytes to keep from the last one's follows, and then
//              the new bytes
//   aside      the rows since the last one, and its text
//   switches   bits, lowest first, padded to a byte. For each page of 256 rows, every stretch that
//              starts there has a 1, 8 bits for where, and 4 for its predictor. Then comes a 0.
//
// Each version only gave a meaning to numbers that the last refused, so the same code reads them
// all. Version 3 added markers, and a file that has none is still written as version 2.
import crc
import cursor { Cursor }
import leb128
import cursor/low_bits
import ./archive { Archive }
import ./block { Block, max_text_size }
import ./error_code { Code, Share, escape, slot_count }
import ./framing
import ./meaning
import ./notation { Notation, Role, max_places }
import ./predictor { ChannelModel, Formula, Input, Predictor, Source, Term, all_fit, max_terms }
import ./separator { Separator }
import ./sheet { Anchor, Aside, Column, Dropout, Layout, Sheet, are_in_order, max_channels }
import ./spelling { Spelling, spelling_count }
import ./switches { Stretch, covers, max_predictors, stretch_bits }
import ./times { Time, max_zone }

const magic = "TRPK"
const version: u8 = 3
const unmarked_version: u8 = 2
const first_version: u8 = 1
const offset_bits = 8
const predictor_bits = 4
const page_rows = 1 << offset_bits

pub const max_endings = 2 * Separator.all.size - 1
pub const place_counts = max_places + 1
const role_count = Role.all.size
pub const style_count = place_counts * role_count * spelling_count
pub const max_style = 2 * style_count - 1

// The switches were chosen at this price.
claim 1 + offset_bits + predictor_bits == stretch_bits

// A file, up to its first block.
pub fn encode_start(head: Head) -> List<u8> {
  var out = copy magic.bytes
  has_marker = head.layout.notations.any(notation => notation.marker is not none)
  out.push(if has_marker { version } else { unmarked_version })
  put_layout(edit out, head.layout)
  put(edit out, head.predictors.size)
  for predictor in head.predictors { put_predictor(edit out, predictor) }
  put(edit out, head.block_count)
  out
}

fn put(edit out: List<u8>, number: Int) { leb128.put(edit out, u64(number)) }

fn put_layout(edit out: List<u8>, layout: Layout) {
  put(edit out, 2 * Int(layout.separator) + Int(layout.has_crlf))
  put(edit out, layout.notations.size)
  for notation in layout.notations {
    style =
      notation.places + place_counts * (Int(notation.role) + role_count * notation.spelling.id())
    put(edit out, style + style_count * Int(notation.marker is not none))
    for number in [notation.min_places, notation.step] { put(edit out, number) }
    if notation.marker is some(marker) { leb128.put_zigzag(edit out, marker) }
  }
}

fn put_predictor(edit out: List<u8>, predictor: Predictor) {
  for model in predictor.channels {
    put(edit out, model.formula.shift)
    leb128.put_zigzag(edit out, model.formula.bias)
    put(edit out, model.formula.terms.size)
    for term in model.formula.terms {
      put(edit out, 4 * term.source.channel + Int(term.source.input))
      leb128.put_zigzag(edit out, term.weight)
    }

    put(edit out, model.code.size)
    for share in model.code.shares[..model.code.size] { put(edit out, share) }
  }
}

pub fn encode_block(block: Block) -> List<u8> {
  var out = List<u8>()
  put(edit out, block.text_size)
  put(edit out, block.outline.rows)
  for column in block.outline.columns { put_column(edit out, column) }

  put(edit out, block.outline.asides.size)
  var last_row = 0
  for aside in block.outline.asides {
    put(edit out, aside.row - last_row)
    cursor.put_length_prefixed(edit out, aside.text)
    last_row = aside.row
  }

  out.extend(switch_bits(block.stretches, block.outline.rows))
  cursor.put_length_prefixed(edit out, block.errors)
  out
}

fn put_column(edit out: List<u8>, column: Column) {
  put(edit out, Int(column.origin is not none) + 2 * Int(not column.anchors.is_empty()))
  if column.origin is some(origin) { leb128.put_zigzag(edit out, origin) }
  if not column.anchors.is_empty() { put_anchors(edit out, column.anchors) }
  put(edit out, column.dropouts.size)
  var last_end = 0, last_text: [u8] = []
  for dropout in column.dropouts {
    put(edit out, dropout.start - last_end)
    put(edit out, dropout.end - dropout.start)
    put_change(edit out, last_text, dropout.text)
    (last_end, last_text) = (dropout.end, dropout.text)
  }
}

// After one stray time, the next is near the one before it.
fn put_anchors(edit out: List<u8>, anchors: [Anchor]) {
  put(edit out, anchors.size)
  var next_row = 0, last = Time {}, earlier = Time {}
  for anchor in anchors {
    Time { ticks, zone } = anchor.time
    is_earlier_nearer = (ticks - earlier.ticks).abs() < (ticks - last.ticks).abs()
    from = if is_earlier_nearer { earlier } else { last }
    put(edit out, 4 * (anchor.row - next_row) + Int(is_earlier_nearer) + 2 * Int(zone != from.zone))
    leb128.put_zigzag(edit out, ticks - from.ticks)
    if zone != from.zone { put(edit out, zone) }
    (next_row, last, earlier) = (anchor.row + 1, anchor.time, last)
  }
}

// A column's texts tend to start alike, as NaN does each time, or a date and time does in each row.
fn put_change(edit out: List<u8>, before: [u8], text: [u8]) {
  var kept = 0
  while kept < min(before.size, text.size) and before[kept] == text[kept] { kept += 1 }
  put(edit out, 2 * (text.size - kept) + Int(kept > 0))
  if kept > 0 { put(edit out, kept) }
  out.extend(text[kept..])
}

// Every stretch takes the same number of bits, wherever it is, so its price is exact.
fn switch_bits(stretches: [Stretch], rows: Size) -> List<u8> {
  var bits = low_bits.Writer.new(), next = 0
  for page in 0..rows by page_rows {
    while stretches.get(next) is some(stretch) and stretch.start < page + page_rows {
      bits.put(1, 1)
      bits.put(stretch.start - page, offset_bits)
      bits.put(stretch.predictor, predictor_bits)
      next += 1
    }

    bits.put(0, 1)
  }

  bits.finish()
}

pub table Refusal | message: LogLine {
  not_packed      | "it isn't a packed log"
  other_version   | "it's from another version of truckpack, or it's damaged"
  bad_checksum    | "it's damaged or cut short"
  malformed       | "its checksum is right, but its contents are invalid"
}

// What comes before a file's blocks.
pub data Head { layout: Layout, predictors: List<Predictor>, block_count: Size }

pub spec fn Head.is_sound(self) -> Bool {
  @predictors.size <= max_predictors and all_fit(@predictors, @layout.notations.size)
}

pub spec fn Head.block_size(self, bytes: [u8]) -> Int? {
  framing.block_size(bytes, @layout.notations.size, @predictors.size)
}

pub const signature_size = magic.size + 1
pub const checksum_size = 4

pub spec fn has_signature(bytes: [u8]) -> Bool {
  bytes.size >= signature_size
    and bytes[..magic.size] == magic.bytes
    and first_version <= bytes[magic.size] <= version
}

pub spec fn is_signed(file: [u8]) -> Bool {
  has_signature(file) and file.size >= signature_size + checksum_size
}

// `start` is at least the file's signature, or else all of it.
pub fn check_signature(start: [u8], file_size: Size) fails Refusal {
  claim never panics
  claim if succeeds { file_size >= signature_size + checksum_size }
  claim succeeds == (file_size >= signature_size + checksum_size and has_signature(start))

  if not start.starts_with(magic) { fail :not_packed }
  if file_size < signature_size + checksum_size { fail :bad_checksum }
  found = start.get(magic.size) else fail :other_version
  if found < first_version or found > version { fail :other_version }
}

// The plain version of `Unpacker.open`, which holds every block. It checks everything but each
// block's errors and the size of its text, which decoding checks.
pub fn decode(file: [u8]) -> Archive fails Refusal {
  claim never panics
  claim terminates
  claim if succeeds { result.is_sound() and meaning.has_right_checksum(file) }

  check_signature(file, file.size)
  end = file.size - checksum_size
  if crc.crc32(0, file[..end]) != file.load_le32(end) { fail :bad_checksum }

  var input = cursor.new(file[signature_size..end])
  read_archive(edit input) catch _ { fail :malformed }
}

// Reads the head from what follows the signature, and also returns how many bytes it took.
pub fn decode_head(bytes: [u8]) -> (Head, Size)? {
  claim never panics
  claim terminates
  claim if result is some((head, size)) { head.is_sound() and size <= bytes.size }
  claim framing.head_size(bytes) == if result is some((_, size)) { Int(size) } else { none }

  var input = cursor.new(bytes)
  head = read_head(edit input) catch _ { return none }
  (head, input.position())
}

// Reads the block that these bytes start with, and also returns how many it took.
pub fn decode_block(bytes: [u8], head: Head) -> (Block, Size)? {
  claim never panics
  claim terminates
  claim if result is some((block, size)) {
    block.fits(head.layout.notations.size, head.predictors.size) and size <= bytes.size
  }

  claim head.block_size(bytes) == if result is some((_, size)) { Int(size) } else { none }

  var input = cursor.new(bytes)
  block = read_block(edit input, head.layout.notations.size, head.predictors.size) catch _ {
    return none
  }

  (block, input.position())
}

data Invalid {}

fn read_archive(edit input: Cursor) -> Archive {
  claim if succeeds { result.is_sound() }

  Head { layout, predictors, block_count } = read_head(edit input)
  var blocks = List<Block>()
  for _ in 0..block_count {
    blocks.push(read_block(edit input, layout.notations.size, predictors.size))
  }

  if not input.is_at_end() { fail Invalid {} }
  Archive { layout, predictors, blocks }
}

fn read_head(edit input: Cursor) -> Head {
  claim if succeeds { result.is_sound() }
  claim framing.after_head(old input.rest) == if succeeds { input.rest } else { none }

  layout = read_layout(edit input)
  channels = layout.notations.size
  count = read(edit input, 0, max_predictors)
  spec after = framing.after_predictors(input.rest, count, channels)
  var predictors = List<Predictor>()
  for done in 0..count {
    invariant after == framing.after_predictors(input.rest, count - done, channels)

    predictors.push(read_predictor(edit input, channels))
  }

  Head { layout, predictors, block_count: read_count(edit input) }
}

fn read_predictor(edit input: Cursor, channels: Int) -> Predictor {
  require 0 <= channels <= max_channels
  claim if succeeds { result.fits(channels) }
  claim framing.after_models(old input.rest, 0, channels)
    == if succeeds { input.rest } else { none }

  var models = List<ChannelModel>()
  for channel in 0..channels {
    invariant framing.after_models(old input.rest, 0, channels)
      == framing.after_models(input.rest, channel, channels)

    formula = read_formula(edit input, channel, channels)
    models.push(ChannelModel { formula, code: read_code(edit input) })
  }

  Predictor { channels: models }
}

fn read(edit input: Cursor, low: Int, high: Int) -> Int {
  claim if succeeds { low <= result <= high }
  claim framing.number(old input.rest, low, high)
    == if succeeds { (result, input.rest) } else { none }

  number = Int.of(input.varint()) else fail Invalid {}
  if number < low or number > high { fail Invalid {} }
  number
}

fn read_count(edit input: Cursor) -> Size {
  claim framing.count(old input.rest) == if succeeds { (Int(result), input.rest) } else { none }

  input.varint_size()
}

fn read_text(edit input: Cursor) -> List<u8> {
  claim framing.after_text(old input.rest) == if succeeds { input.rest } else { none }

  copy input.length_prefixed()
}

fn read_signed(edit input: Cursor) -> Int {
  claim framing.after_signed(old input.rest, 64) == if succeeds { input.rest } else { none }

  leb128.from_zigzag(input.varint())
}

fn read_i32(edit input: Cursor) -> i32 {
  claim framing.after_signed(old input.rest, 32) == if succeeds { input.rest } else { none }

  number = input.varint()
  i32.of(leb128.from_zigzag(number)) else fail Invalid {}
}

fn read_layout(edit input: Cursor) -> Layout {
  claim framing.layout(old input.rest)
    == if succeeds { (Int(result.notations.size), input.rest) } else { none }

  endings = read(edit input, 0, max_endings)
  var notations = List<Notation>()
  count = read(edit input, 1, max_channels)
  spec after = framing.after_notations(input.rest, count)
  for done in 0..count {
    invariant after == framing.after_notations(input.rest, count - done)

    style = read(edit input, 0, max_style)
    (places, role) = (style % place_counts, Role.all[style / place_counts % role_count])
    spelling = Spelling.with_id(style % style_count / (place_counts * role_count))
    min_places = read(edit input, 0, places)
    step = read(edit input, 1, Int.max_value())
    marker = if style >= style_count { some(read_signed(edit input)) } else { none }
    notations.push(Notation { places, min_places, step, spelling, role, marker })
  }

  Layout { notations, has_crlf: endings % 2 == 1, separator: Separator.all[endings / 2] }
}

fn read_formula(edit input: Cursor, channel: Int, channels: Int) -> Formula {
  claim if succeeds { result.fits(channels) }
  claim framing.after_formula(old input.rest, channel, channels)
    == if succeeds { input.rest } else { none }

  shift = read(edit input, 0, 31)
  bias = read_i32(edit input)
  var terms = List<Term>()
  count = read(edit input, 0, max_terms)
  spec after = framing.after_terms(input.rest, count, channel, channels)
  for done in 0..count {
    invariant after == framing.after_terms(input.rest, count - done, channel, channels)

    number = read(edit input, 0, 4 * channels - 1)
    source = Source { channel: number / 4, input: Input.all[number % 4] }
    if not source.is_known_for(channel) { fail Invalid {} }
    terms.push(Term { source, weight: read_i32(edit input) })
  }

  Formula { terms, bias, shift }
}

fn read_code(edit input: Cursor) -> Code {
  claim framing.after_code(old input.rest) == if succeeds { input.rest } else { none }

  var shares = List<Share>()
  count = read(edit input, 0, escape)
  spec after = framing.after_shares(input.rest, count, 0)
  for done in 0..count {
    invariant after == framing.after_shares(input.rest, count - done, shares.sum())
    invariant not shares.has(0)

    shares.push(u16(read(edit input, 1, slot_count)))
  }

  Code.of(shares) else fail Invalid {}
}

fn read_block(edit input: Cursor, channels: Int, predictor_count: Int) -> Block {
  require 1 <= channels <= max_channels
  claim if succeeds { result.fits(channels, predictor_count) }
  claim framing.after_block(old input.rest, channels, predictor_count)
    == if succeeds { input.rest } else { none }

  text_size = read(edit input, 0, max_text_size)

  // Each cell is followed by a comma or a line's end, which limits what decoding allocates.
  rows = read(edit input, 0, text_size / channels)
  var columns = List<Column>(), room: Size = text_size
  spec after = framing.after_columns(input.rest, channels, rows, room)
  for done in 0..channels {
    invariant after == framing.after_columns(input.rest, channels - done, rows, room)

    columns.push(read_column(edit input, rows, edit room))
  }

  count = read_count(edit input)
  asides = read_asides(edit input, count, rows)
  stretches = read_stretches(edit input, rows, predictor_count)
  Block {
    text_size,
    outline: Sheet { rows, columns, asides },
    stretches,
    errors: read_text(edit input),
  }
}

fn read_asides(edit input: Cursor, count: Size, rows: Size) -> List<Aside> {
  claim if succeeds {
    every i, aside in result {
      aside.row <= rows and (i == 0 or result[i - 1].row <= aside.row)
    }
  }

  claim framing.after_asides(old input.rest, count, 0, rows)
    == if succeeds { input.rest } else { none }

  var asides = List<Aside>(), row = 0
  for done in 0..count {
    invariant framing.after_asides(old input.rest, count, 0, rows)
      == framing.after_asides(input.rest, count - done, Int(done > 0), rows - row)

    row += read(edit input, Int(done > 0), rows - row)
    asides.push(Aside { row, text: read_text(edit input) })
  }

  asides
}

// `room` is how much of the block's text is left for dropouts.
fn read_column(edit input: Cursor, rows: Size, edit room: Size) -> Column {
  claim if succeeds { are_in_order(result.dropouts, rows) }
  claim framing.column(old input.rest, rows, old room)
    == if succeeds { (Int(room), input.rest) } else { none }

  var column = Column {}, end = 0
  parts = read(edit input, 0, 3)
  if parts % 2 == 1 { column.origin = read_signed(edit input) }
  if parts >= 2 { column.anchors = read_anchors(edit input, rows) }
  count = read_count(edit input)
  spec after = framing.dropouts(input.rest, count, rows, 0, room)
  for done in 0..count {
    invariant after == framing.dropouts(
      input.rest,
      count - done,
      rows - end,
      column.dropouts.last()?.text.size else 0,
      room,
    )
    invariant 0 <= end <= rows and are_in_order(column.dropouts, end)

    start = end + read(edit input, 0, rows - end)
    end = start + read(edit input, 1, rows - start)
    text = read_change(edit input, column.dropouts.last()?.text[..] else [])
    room = Size.of(room - text.size) else fail Invalid {}
    column.dropouts.push(Dropout { start, end, text })
  }

  column
}

// As with levels, any sum is accepted here. Printing refuses a time that it can't spell.
fn read_anchors(edit input: Cursor, rows: Size) -> List<Anchor> {
  claim framing.after_anchor_list(old input.rest, rows) == if succeeds { input.rest } else { none }

  count = read_count(edit input)
  var anchors = List<Anchor>(), next_row = 0, last = Time {}, earlier = Time {}
  spec after = framing.after_anchors(input.rest, count, rows)
  for done in 0..count {
    invariant after == framing.after_anchors(input.rest, count - done, rows - next_row)

    header = read(edit input, 0, 4 * (rows - next_row) - 1)
    from = if header % 2 == 1 { earlier } else { last }
    ticks = from.ticks +% read_signed(edit input)
    time = Time {
      ticks,
      zone: if header % 4 >= 2 { read(edit input, 0, max_zone) } else { from.zone },
    }

    row = next_row + header / 4
    anchors.push(Anchor { row, time })
    (next_row, last, earlier) = (row + 1, time, last)
  }

  anchors
}

fn read_change(edit input: Cursor, before: [u8]) -> List<u8> {
  claim framing.change(old input.rest, before.size)
    == if succeeds { (Int(result.size), input.rest) } else { none }

  header = read_count(edit input)
  kept = if header % 2 == 1 { read(edit input, 1, before.size) } else { 0 }
  before[..kept] + input.bytes(header / 2)
}

fn read_stretches(edit input: Cursor, rows: Size, predictor_count: Int) -> List<Stretch> {
  claim if succeeds { covers(result, rows, predictor_count) }
  claim framing.after_switches(old input.rest, rows, predictor_count)
    == if succeeds { input.rest } else { none }

  var bits = low_bits.reader(input.rest), stretches = List<Stretch>()
  spec end = framing.switches_end(input.rest, 0, 0, rows, predictor_count, -1, false)
  for page in 0..rows by page_rows {
    invariant end == switches_end(input.rest, bits.position, page, rows, predictor_count, stretches)

    while bits.unsigned(1) == 1 {
      invariant end
        == switches_end(input.rest, bits.position, page, rows, predictor_count, stretches)

      start = page + bits.unsigned(offset_bits)
      predictor = bits.unsigned(predictor_bits)
      if start >= rows or predictor >= predictor_count { fail Invalid {} }
      if edit stretches.last() is some(last) {
        if start <= last.start { fail Invalid {} }
        last.end = start
      }

      stretches.push(Stretch { start, end: rows, predictor: u8(predictor) })
    }
  }

  if rows > 0 and stretches.first()?.start != 0 { fail Invalid {} }
  _ = input.bytes(bits.bytes_read().size)
  stretches
}

spec fn switches_end(
  bytes: [u8],
  at: Int,
  page: Int,
  rows: Int,
  predictor_count: Int,
  so_far: [Stretch],
) -> Int? {
  last = if so_far.last() is some(stretch) { Int(stretch.start) } else { -1 }
  framing.switches_end(bytes, at, page, rows, predictor_count, last, so_far.first()?.start == 0)
}
