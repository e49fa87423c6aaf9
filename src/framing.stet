// Which bytes `file_format` accepts as a head or a block, and where that ends. Only claims use
// these definitions. Each `after_` function returns what follows a part, or none if the part is
// invalid.
//
// A file doesn't say how long its parts are, so what matters is that a part reads the same whatever
// follows it.
part proofs/framing

import leb128
import cursor/low_bits
import ./block { max_text_size }
import ./error_code { escape, slot_count }
import ./file_format { max_endings, max_style, place_counts, style_count }
import ./predictor { max_terms }
import ./sheet { max_channels }
import ./switches { max_predictors }
import ./times { max_zone }

pub spec fn head_size(bytes: [u8]) -> Int? { bytes.size - (try after_head(bytes)).size }

pub spec fn block_size(bytes: [u8], channels: Int, predictors: Int) -> Int? {
  bytes.size - (try after_block(bytes, channels, predictors)).size
}

pub proof fn head_reads_the_same(bytes: [u8], longer: [u8]) {
  require bytes.is_prefix_of(longer)
  claim if head_size(bytes) is some(size) { head_size(longer) == size }

  head_ignores(bytes, longer[bytes.size..])
}

pub proof fn block_reads_the_same(bytes: [u8], longer: [u8], channels: Int, predictors: Int) {
  require bytes.is_prefix_of(longer)
  claim if block_size(bytes, channels, predictors) is some(size) {
    block_size(longer, channels, predictors) == size
  }

  block_ignores(bytes, longer[bytes.size..], channels, predictors)
}

pub spec fn number(bytes: [u8], low: Int, high: Int) -> (Int, [u8])? {
  claim if result is some((n, rest)) { low <= n <= high and n >= 0 and rest.size < bytes.size }

  end = leb128.end(bytes, 0)
  n = Int(leb128.first(bytes))
  if end > 0 and low <= n <= high { (n, bytes[end..]) } else { none }
}

pub spec fn after_number(bytes: [u8], low: Int, high: Int) -> [u8]? {
  (try number(bytes, low, high)).1
}

// A signed number is in zigzag form.
pub spec fn after_signed(bytes: [u8], bits: Int) -> [u8]? {
  after_number(bytes, 0, if bits == 32 { (1 << 32) - 1 } else { (1 << 64) - 1 })
}

pub spec fn count(bytes: [u8]) -> (Int, [u8])? { number(bytes, 0, 1 << 56) }

pub spec fn after_bytes(bytes: [u8], n: Int) -> [u8]? {
  if 0 <= n <= bytes.size { bytes[n..] } else { none }
}

pub spec fn after_text(bytes: [u8]) -> [u8]? {
  (size, rest) = try number(bytes, 0, (1 << 64) - 1)
  after_bytes(rest, size)
}

// ## A head

pub spec fn after_head(bytes: [u8]) -> [u8]? {
  (channels, after_layout) = try layout(bytes)
  (predictors, rest) = try number(after_layout, 0, max_predictors)
  (try count(try after_predictors(rest, predictors, channels))).1
}

// Returns the count of channels too.
pub spec fn layout(bytes: [u8]) -> (Int, [u8])? {
  (channels, rest) = try number(try after_number(bytes, 0, max_endings), 1, max_channels)
  (channels, try after_notations(rest, channels))
}

pub spec fn after_notations(bytes: [u8], n: Int) -> [u8]? {
  decreases n

  if n <= 0 { return bytes }
  (style, rest) = try number(bytes, 0, max_style)
  places = style % place_counts
  after_step = try after_number(try after_number(rest, 0, places), 1, Int.max_value())
  after_marker = if style >= style_count { try after_signed(after_step, 64) } else { after_step }
  after_notations(after_marker, n - 1)
}

pub spec fn after_predictors(bytes: [u8], n: Int, channels: Int) -> [u8]? {
  decreases n

  if n <= 0 {
    bytes
  } else {
    after_predictors(try after_models(bytes, 0, channels), n - 1, channels)
  }
}

pub spec fn after_models(bytes: [u8], channel: Int, channels: Int) -> [u8]? {
  decreases channels - channel

  if channel >= channels { return bytes }
  after_models(try after_code(try after_formula(bytes, channel, channels)), channel + 1, channels)
}

pub spec fn after_formula(bytes: [u8], channel: Int, channels: Int) -> [u8]? {
  (terms, rest) = try number(try after_signed(try after_number(bytes, 0, 31), 32), 0, max_terms)
  after_terms(rest, terms, channel, channels)
}

pub spec fn after_terms(bytes: [u8], n: Int, channel: Int, channels: Int) -> [u8]? {
  decreases n

  if n <= 0 { return bytes }
  (source, rest) = try number(bytes, 0, 4 * channels - 1)
  if source % 4 == 0 and source / 4 >= channel { return none }
  after_terms(try after_signed(rest, 32), n - 1, channel, channels)
}

pub spec fn after_code(bytes: [u8]) -> [u8]? {
  (tokens, rest) = try number(bytes, 0, escape)
  after_shares(rest, tokens, 0)
}

pub spec fn after_shares(bytes: [u8], n: Int, used: Int) -> [u8]? {
  decreases n

  if n <= 0 {
    return if used < slot_count { bytes } else { none }
  }

  (share, rest) = try number(bytes, 1, slot_count)
  after_shares(rest, n - 1, used + share)
}

// ## A block

pub spec fn after_block(bytes: [u8], channels: Int, predictors: Int) -> [u8]? {
  (text_size, after_size) = try number(bytes, 0, max_text_size)
  (rows, after_rows) = try number(after_size, 0, text_size / max(channels, 1))
  (asides, rest) = try count(try after_columns(after_rows, channels, rows, text_size))
  after_text(try after_switches(try after_asides(rest, asides, 0, rows), rows, predictors))
}

// `room` is how much of the block's text is left for dropouts.
pub spec fn after_columns(bytes: [u8], n: Int, rows: Int, room: Int) -> [u8]? {
  decreases n

  if n <= 0 { return bytes }
  (left, rest) = try column(bytes, rows, room)
  after_columns(rest, n - 1, rows, left)
}

// Returns the room that's left too.
pub spec fn column(bytes: [u8], rows: Int, room: Int) -> (Int, [u8])? {
  (parts, after_parts) = try number(bytes, 0, 3)
  after_origin = if parts % 2 == 1 { try after_signed(after_parts, 64) } else { after_parts }
  (n, rest) =
    try count(if parts >= 2 { try after_anchor_list(after_origin, rows) } else { after_origin })
  dropouts(rest, n, rows, 0, room)
}

pub spec fn after_anchor_list(bytes: [u8], rows: Int) -> [u8]? {
  (n, rest) = try count(bytes)
  after_anchors(rest, n, rows)
}

pub spec fn after_anchors(bytes: [u8], n: Int, rows_left: Int) -> [u8]? {
  decreases n

  if n <= 0 { return bytes }
  (header, after_header) = try number(bytes, 0, 4 * rows_left - 1)
  after_ticks = try after_signed(after_header, 64)
  rest = if header % 4 >= 2 { try after_number(after_ticks, 0, max_zone) } else { after_ticks }
  after_anchors(rest, n - 1, rows_left - header / 4 - 1)
}

pub spec fn dropouts(
  bytes: [u8],
  n: Int,
  rows_left: Int,
  last_size: Int,
  room: Int,
) -> (Int, [u8])? {
  decreases n

  if n <= 0 { return (room, bytes) }
  (gap, after_gap) = try number(bytes, 0, rows_left)
  (rows, after_rows) = try number(after_gap, 1, rows_left - gap)
  (size, rest) = try change(after_rows, last_size)
  if size > room {
    none
  } else {
    dropouts(rest, n - 1, rows_left - gap - rows, size, room - size)
  }
}

// Returns the size of the dropout's text too.
pub spec fn change(bytes: [u8], last_size: Int) -> (Int, [u8])? {
  (header, after_header) = try count(bytes)
  (kept, rest) = if header % 2 == 1 {
    try number(after_header, 1, last_size)
  } else {
    (0, after_header)
  }

  (kept + header / 2, try after_bytes(rest, header / 2))
}

pub spec fn after_asides(bytes: [u8], n: Int, least_gap: Int, rows_left: Int) -> [u8]? {
  decreases n

  if n <= 0 { return bytes }
  (gap, rest) = try number(bytes, least_gap, rows_left)
  after_asides(try after_text(rest), n - 1, 1, rows_left - gap)
}

pub spec fn after_switches(bytes: [u8], rows: Int, predictors: Int) -> [u8]? {
  after_bytes(bytes, ((try switches_end(bytes, 0, 0, rows, predictors, -1, false)) + 7) / 8)
}

// It counts in bits. `last` is the row at which the last stretch started, or -1.
pub spec fn switches_end(
  bytes: [u8],
  at: Int,
  page: Int,
  rows: Int,
  predictors: Int,
  last: Int,
  has_first: Bool,
) -> Int? {
  decreases 8 * bytes.size - at

  if page >= rows {
    return if rows > 0 and not has_first { none } else { at }
  }

  if at < 0 or at + 1 > 8 * bytes.size { return none }
  if low_bits.number_at(bytes, at, 1) != 1 {
    return switches_end(bytes, at + 1, page + 256, rows, predictors, last, has_first)
  }

  if at + 13 > 8 * bytes.size { return none }
  start = page + low_bits.number_at(bytes, at + 1, 8)
  if start <= last or start >= rows or low_bits.number_at(bytes, at + 9, 4) >= predictors {
    return none
  }

  switches_end(bytes, at + 13, page, rows, predictors, start, has_first or start == 0)
}
