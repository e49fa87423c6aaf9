// Why a start, every block in order and a checksum make a file that stands for the log.
part of packer

// Whether the spans cover this many bytes in order.
spec fn cover(spans: [Span], size: Int) -> Bool {
  size == (spans.last()?.end else 0) and every i, span in spans {
    span.start == (if i == 0 { 0 } else { spans[i - 1].end }) and span.start < span.end <= size
  }
}

spec fn part_of(log: [u8], span: Span) -> [u8] {
  if span.start <= span.end <= log.size { log[span.start..span.end] } else { [] }
}

spec fn are_parts_of(early: [Early], spans: [Span], log: [u8]) -> Bool {
  early.size <= spans.size and every i, each in early { each.text == part_of(log, spans[i]) }
}

spec fn is_start(start: List<u8>, reader: BlockReader) -> Bool {
  file_format.has_signature(start)
    and start.size <= 1 << 48
    and BlockReader.of(start[signature_size..]) == reader
}

spec fn Encoded.is_by(self, encoder: Encoder) -> Bool {
  are_cheapest_for(@block.stretches, @text, encoder.layout, encoder.predictors)
}

// Whether each predictor's first block has been read, and uses it if it's an early one.
spec fn Lookahead.has_its_first_uses(self) -> Bool {
  @early.size <= @text_checksums.size
    and (every first in @numbering.first_blocks { first < @text_checksums.size })
    and every number, each in @early { @numbering.are_first_uses_in(number, each.block.stretches) }
}

// Whether, besides, the early blocks have the encoder's cheapest switches, renumbered.
spec fn Lookahead.is_by(self, encoder: Encoder) -> Bool {
  @has_its_first_uses() and every each in @early {
    are_cheapest_for(each.chosen, each.text, encoder.layout, encoder.predictors)
      and is_renumbered(each.block.stretches, each.chosen, @numbering.old_ids)
  }
}

spec fn Packer.has_piece(self, piece: Piece) -> Bool {
  piece.number < @spans.size
    and @reader.text_of(piece.bytes) == piece.text
    and @reader.stretches_of(piece.bytes) is some(stretches)
    and are_cheapest_for(stretches, piece.first_text, @reader.head.layout, @reader.head.predictors)
    and @ahead.numbering.are_first_uses_in(piece.number, stretches)
    and if @ahead.early.get(piece.number) is some(early) {
      stretches == early.block.stretches and piece.first_text == early.text
    } else {
      piece.first_text == piece.text
    }
}

spec fn Packer.has_pieces(self, pieces: [Piece]) -> Bool {
  every number, piece in pieces { piece.number == number and @has_piece(piece) }
}

spec fn bytes_of(pieces: [Piece]) -> [u8] { pieces.flat_map(piece => piece.bytes) }
spec fn text_of(pieces: [Piece]) -> [u8] { pieces.flat_map(piece => piece.text) }

proof fn parts_make_the_log(spans: [Span], pieces: [Piece], log: [u8], count: Int) {
  require cover(spans, log.size), 0 <= count <= pieces.size == spans.size
  require every i, piece in pieces { piece.text == part_of(log, spans[i]) }
  decreases count
  claim text_of(pieces[..count]) == log[..spans.get(count - 1)?.end else 0]

  if count > 0 { parts_make_the_log(spans, pieces, log, count - 1) }
}

spec fn is_file_of(file: [u8], plan: Packer, pieces: [Piece]) -> Bool {
  plan.has_pieces(pieces)
    and file.size >= checksum_size
    and file[..file.size - checksum_size] == plan.start + bytes_of(pieces)
}

proof fn head_is_found(plan: Packer, pieces: [Piece], file: [u8]) {
  require is_file_of(file, plan, pieces)
  claim meaning.reader_of(file) == plan.reader
    and block_start(file, plan.reader.head, 0) == plan.start.size
  claim file_format.is_signed(file)

  head = plan.start[signature_size..]
  framing.head_reads_the_same(head, rest_of(file, signature_size))
}

proof fn blocks_are_found(plan: Packer, pieces: [Piece], file: [u8], count: Int) {
  require is_file_of(file, plan, pieces), 0 <= count <= pieces.size
  decreases count
  claim block_start(file, plan.reader.head, count)
    == plan.start.size + bytes_of(pieces[..count]).size
  claim if count > 0 {
    block_bytes(file, plan.reader.head, count - 1) == pieces[count - 1].bytes
  }

  claim meaning.text_of(file, plan.reader, count) == text_of(pieces[..count])

  if count == 0 {
    head_is_found(plan, pieces, file)
    return
  }

  blocks_are_found(plan, pieces, file, count - 1)
  head = plan.reader.head
  last = pieces[count - 1]
  start = plan.start.size + bytes_of(pieces[..count - 1]).size
  prove plan.has_piece(last) and head.block_size(last.bytes) == last.bytes.size
  prove bytes_of(pieces) == bytes_of(pieces[..count - 1]) + last.bytes + bytes_of(pieces[count..])
  prove rest_of(file, start) == last.bytes + bytes_of(pieces[count..])
  framing.block_reads_the_same(
    last.bytes,
    rest_of(file, start),
    head.layout.notations.size,
    head.predictors.size,
  )
  prove block_start(file, head, count) == start + last.bytes.size
  prove file[start..start + last.bytes.size] == last.bytes
  prove block_bytes(file, head, count - 1) == last.bytes
}

proof fn all_pieces_make_the_file(plan: Packer, pieces: [Piece], ending: [u8], file: [u8]) {
  spec body = plan.start + bytes_of(pieces)

  require plan.has_pieces(pieces), pieces.size == plan.spans.size, file == body + ending
  require ending.size == checksum_size, little_endian(ending) == crc.crc32_of(0, body)

  claim meaning.unpacks_to(file, text_of(pieces))
  claim meaning.uses_every_predictor(file)
  claim if every piece in pieces { piece.first_text == piece.text } {
    meaning.has_cheapest_switches(file)
  }

  prove file[..file.size - checksum_size] == body and file[file.size - checksum_size..] == ending
  head_is_found(plan, pieces, file)
  blocks_are_found(plan, pieces, file, pieces.size)
  prove every number, piece in pieces {
    block_bytes(file, plan.reader.head, number) == piece.bytes
  } by {
    blocks_are_found(plan, pieces, file, number + 1)
  }

  prove every id, first in plan.ahead.numbering.first_blocks {
    has_stretch(meaning.stretches_of(file, plan.reader, first), id)
  } by {
    prove plan.has_piece(pieces[first])
  }

  prove meaning.uses_every_predictor(file)
  prove every number, piece in pieces {
    meaning.block_text(file, plan.reader, number) == piece.text
      and are_cheapest_for(
        meaning.stretches_of(file, plan.reader, number),
        piece.first_text,
        plan.reader.head.layout,
        plan.reader.head.predictors,
      )
  } by {
    prove plan.has_piece(piece)
  }
}
