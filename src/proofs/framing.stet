// Each lemma says that a part which is valid ignores any more bytes that follow it.
part of framing

proof fn varint_ignores(bytes: [u8], more: [u8], at: Int) {
  decreases 10 - at
  claim if leb128.end(bytes, at) > 0 { leb128.end(bytes + more, at) == leb128.end(bytes, at) }

  if 0 <= at < 10 { varint_ignores(bytes, more, at + 1) }
}

proof fn number_ignores(bytes: [u8], more: [u8], low: Int, high: Int) {
  claim if number(bytes, low, high) is some((found, rest)) {
    number(bytes + more, low, high) == (found, rest + more)
  }

  varint_ignores(bytes, more, 0)
}

proof fn text_ignores(bytes: [u8], more: [u8]) {
  claim if after_text(bytes) is some(rest) { after_text(bytes + more) == rest + more }

  number_ignores(bytes, more, 0, (1 << 64) - 1)
}

proof fn head_ignores(bytes: [u8], more: [u8]) {
  claim if after_head(bytes) is some(rest) { after_head(bytes + more) == rest + more }

  layout_ignores(bytes, more)
  if layout(bytes) is some((channels, a)) {
    number_ignores(a, more, 0, max_predictors)
    if number(a, 0, max_predictors) is some((n, b)) {
      predictors_ignore(b, more, n, channels)
      if after_predictors(b, n, channels) is some(c) { number_ignores(c, more, 0, 1 << 56) }
    }
  }
}

proof fn layout_ignores(bytes: [u8], more: [u8]) {
  claim if layout(bytes) is some((found, rest)) { layout(bytes + more) == (found, rest + more) }

  if number(bytes, 0, max_endings) is some((_, a)) {
    number_ignores(a, more, 1, max_channels)
    if number(a, 1, max_channels) is some((n, b)) { notations_ignore(b, more, n) }
  }
}

proof fn notations_ignore(bytes: [u8], more: [u8], n: Int) {
  decreases n
  claim if after_notations(bytes, n) is some(rest) {
    after_notations(bytes + more, n) == rest + more
  }

  if n <= 0 { return }
  if number(bytes, 0, max_style) is some((style, a)) {
    places = style % place_counts
    number_ignores(a, more, 0, places)
    if number(a, 0, places) is some((_, b)) {
      number_ignores(b, more, 1, Int.max_value())
      if number(b, 1, Int.max_value()) is some((_, c)) {
        notations_ignore(c, more, n - 1)
        number_ignores(c, more, 0, (1 << 64) - 1)
        if after_signed(c, 64) is some(d) { notations_ignore(d, more, n - 1) }
      }
    }
  }
}

proof fn predictors_ignore(bytes: [u8], more: [u8], n: Int, channels: Int) {
  decreases n
  claim if after_predictors(bytes, n, channels) is some(rest) {
    after_predictors(bytes + more, n, channels) == rest + more
  }

  if n <= 0 { return }
  models_ignore(bytes, more, 0, channels)
  if after_models(bytes, 0, channels) is some(a) { predictors_ignore(a, more, n - 1, channels) }
}

proof fn models_ignore(bytes: [u8], more: [u8], channel: Int, channels: Int) {
  decreases channels - channel
  claim if after_models(bytes, channel, channels) is some(rest) {
    after_models(bytes + more, channel, channels) == rest + more
  }

  if channel >= channels { return }
  formula_ignores(bytes, more, channel, channels)
  if after_formula(bytes, channel, channels) is some(a) {
    number_ignores(a, more, 0, escape)
    if number(a, 0, escape) is some((n, b)) {
      shares_ignore(b, more, n, 0)
      if after_shares(b, n, 0) is some(c) { models_ignore(c, more, channel + 1, channels) }
    }
  }
}

proof fn formula_ignores(bytes: [u8], more: [u8], channel: Int, channels: Int) {
  claim if after_formula(bytes, channel, channels) is some(rest) {
    after_formula(bytes + more, channel, channels) == rest + more
  }

  if number(bytes, 0, 31) is some((_, a)) {
    number_ignores(a, more, 0, (1 << 32) - 1)
    if number(a, 0, (1 << 32) - 1) is some((_, b)) {
      number_ignores(b, more, 0, max_terms)
      if number(b, 0, max_terms) is some((n, c)) { terms_ignore(c, more, n, channel, channels) }
    }
  }
}

proof fn terms_ignore(bytes: [u8], more: [u8], n: Int, channel: Int, channels: Int) {
  decreases n
  claim if after_terms(bytes, n, channel, channels) is some(rest) {
    after_terms(bytes + more, n, channel, channels) == rest + more
  }

  if n <= 0 { return }
  if number(bytes, 0, 4 * channels - 1) is some((_, a)) {
    number_ignores(a, more, 0, (1 << 32) - 1)
    if number(a, 0, (1 << 32) - 1) is some((_, b)) {
      terms_ignore(b, more, n - 1, channel, channels)
    }
  }
}

proof fn shares_ignore(bytes: [u8], more: [u8], n: Int, used: Int) {
  decreases n
  claim if after_shares(bytes, n, used) is some(rest) {
    after_shares(bytes + more, n, used) == rest + more
  }

  if n <= 0 { return }
  number_ignores(bytes, more, 1, slot_count)
  if number(bytes, 1, slot_count) is some((share, a)) {
    shares_ignore(a, more, n - 1, used + share)
  }
}

proof fn block_ignores(bytes: [u8], more: [u8], channels: Int, predictors: Int) {
  claim if after_block(bytes, channels, predictors) is some(rest) {
    after_block(bytes + more, channels, predictors) == rest + more
  }

  if number(bytes, 0, max_text_size) is some((size, a)) {
    number_ignores(a, more, 0, size / max(channels, 1))
    if number(a, 0, size / max(channels, 1)) is some((rows, b)) {
      columns_ignore(b, more, channels, rows, size)
      if after_columns(b, channels, rows, size) is some(c) {
        number_ignores(c, more, 0, 1 << 56)
        if number(c, 0, 1 << 56) is some((n, d)) {
          asides_ignore(d, more, n, 0, rows)
          if after_asides(d, n, 0, rows) is some(e) {
            switches_ignore(e, more, rows, predictors)
            if after_switches(e, rows, predictors) is some(f) { text_ignores(f, more) }
          }
        }
      }
    }
  }
}

proof fn columns_ignore(bytes: [u8], more: [u8], n: Int, rows: Int, room: Int) {
  decreases n
  claim if after_columns(bytes, n, rows, room) is some(rest) {
    after_columns(bytes + more, n, rows, room) == rest + more
  }

  if n <= 0 { return }
  column_ignores(bytes, more, rows, room)
  if column(bytes, rows, room) is some((left, a)) { columns_ignore(a, more, n - 1, rows, left) }
}

proof fn column_ignores(bytes: [u8], more: [u8], rows: Int, room: Int) {
  claim if column(bytes, rows, room) is some((found, rest)) {
    column(bytes + more, rows, room) == (found, rest + more)
  }

  if number(bytes, 0, 3) is some((parts, a)) {
    number_ignores(a, more, 0, (1 << 64) - 1)
    b = if parts % 2 == 1 { after_signed(a, 64) else a } else { a }
    anchor_list_ignores(b, more, rows)
    c = if parts >= 2 { after_anchor_list(b, rows) else b } else { b }
    number_ignores(c, more, 0, 1 << 56)
    if count(c) is some((n, d)) { dropouts_ignore(d, more, n, rows, 0, room) }
  }
}

proof fn anchor_list_ignores(bytes: [u8], more: [u8], rows: Int) {
  claim if after_anchor_list(bytes, rows) is some(rest) {
    after_anchor_list(bytes + more, rows) == rest + more
  }

  number_ignores(bytes, more, 0, 1 << 56)
  if count(bytes) is some((n, a)) { anchors_ignore(a, more, n, rows) }
}

proof fn anchors_ignore(bytes: [u8], more: [u8], n: Int, rows_left: Int) {
  decreases n
  claim if after_anchors(bytes, n, rows_left) is some(rest) {
    after_anchors(bytes + more, n, rows_left) == rest + more
  }

  if n <= 0 { return }
  if number(bytes, 0, 4 * rows_left - 1) is some((header, a)) {
    number_ignores(a, more, 0, (1 << 64) - 1)
    if after_signed(a, 64) is some(b) {
      number_ignores(b, more, 0, max_zone)
      c = if header % 4 >= 2 { after_number(b, 0, max_zone) else b } else { b }
      anchors_ignore(c, more, n - 1, rows_left - header / 4 - 1)
    }
  }
}

proof fn dropouts_ignore(
  bytes: [u8],
  more: [u8],
  n: Int,
  rows_left: Int,
  last_size: Int,
  room: Int,
) {
  decreases n
  claim if dropouts(bytes, n, rows_left, last_size, room) is some((found, rest)) {
    dropouts(bytes + more, n, rows_left, last_size, room) == (found, rest + more)
  }

  if n <= 0 { return }
  if number(bytes, 0, rows_left) is some((gap, a)) {
    number_ignores(a, more, 1, rows_left - gap)
    if number(a, 1, rows_left - gap) is some((rows, b)) {
      change_ignores(b, more, last_size)
      if change(b, last_size) is some((size, c)) {
        dropouts_ignore(c, more, n - 1, rows_left - gap - rows, size, room - size)
      }
    }
  }
}

proof fn change_ignores(bytes: [u8], more: [u8], last_size: Int) {
  claim if change(bytes, last_size) is some((found, rest)) {
    change(bytes + more, last_size) == (found, rest + more)
  }

  if number(bytes, 0, 1 << 56) is some((_, a)) { number_ignores(a, more, 1, last_size) }
}

proof fn asides_ignore(bytes: [u8], more: [u8], n: Int, least_gap: Int, rows_left: Int) {
  decreases n
  claim if after_asides(bytes, n, least_gap, rows_left) is some(rest) {
    after_asides(bytes + more, n, least_gap, rows_left) == rest + more
  }

  if n <= 0 { return }
  number_ignores(bytes, more, least_gap, rows_left)
  if number(bytes, least_gap, rows_left) is some((gap, a)) {
    text_ignores(a, more)
    if after_text(a) is some(b) { asides_ignore(b, more, n - 1, 1, rows_left - gap) }
  }
}

proof fn switches_ignore(bytes: [u8], more: [u8], rows: Int, predictors: Int) {
  claim if after_switches(bytes, rows, predictors) is some(rest) {
    after_switches(bytes + more, rows, predictors) == rest + more
  }

  bits_ignore(bytes, more, 0, 0, rows, predictors, -1, false)
}

proof fn bits_ignore(
  bytes: [u8],
  more: [u8],
  at: Int,
  page: Int,
  rows: Int,
  predictors: Int,
  last: Int,
  has_first: Bool,
) {
  decreases 8 * bytes.size - at
  claim if switches_end(bytes, at, page, rows, predictors, last, has_first) is some(end) {
    switches_end(bytes + more, at, page, rows, predictors, last, has_first) == end
  }

  if page >= rows or at < 0 or at + 1 > 8 * bytes.size { return }
  bits_ignore(bytes, more, at + 1, page + 256, rows, predictors, last, has_first)
  if at + 13 > 8 * bytes.size { return }
  low_bits.slice_has_same_number(bytes + more, 0, bytes.size, at + 1, 8)
  start = page + low_bits.number_at(bytes, at + 1, 8)
  bits_ignore(bytes, more, at + 13, page, rows, predictors, start, has_first or start == 0)
}
