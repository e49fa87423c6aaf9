// A file starts with the predictors that are used, in the order that they're first used. So blocks
// are read before anything is written, until they've used them all. A few early ones are encoded
// and held. Any later ones are only surveyed, and their switches are chosen again as they're
// written.
part of packer

// Nearly every drive has used all of its predictors by then.
const early_blocks_per_core = 2

type Lookahead {
  numbering: Numbering = Numbering.new(),
  early: List<Early> = [],
  text_checksums: List<u32> = [],  // One for each block that has been read, early or surveyed.
}

// The block has the file's numbers for its predictors, and `chosen` the encoder's.
type Early { block: Block, chosen: ProofOnly<List<Stretch>>, text: ProofOnly<List<u8>> }

fn Lookahead.blocks_read(self) -> Size { @text_checksums.size }

fn Lookahead.has_seen_all(self, encoder: Encoder) -> Bool {
  @numbering.size() >= encoder.predictors.size
}

// Encodes blocks until they've used every predictor, or no more may be held.
fn encode_early<E: Copy>(
  size: ProofOnly<Size>,
  spans: [Span],
  encoder: Encoder,
  read: concurrent fn(Span) -> List<u8> fails E,
) -> Lookahead {
  proved require cover(spans, size)
  claim if succeeds { result.is_by(encoder) and result.blocks_read() <= spans.size }
  claim every log: List<u8> {
    if succeeds and is_reading(log, size) { are_parts_of(result.early, spans, log) }
  }

  limit = min(spans.size, early_blocks_per_core * cores.count())
  var ahead = Lookahead {}
  while ahead.early.size < limit and not ahead.has_seen_all(encoder) {
    // `hold` needs every block so far to be an early one, so that its place is its number.
    invariant ahead.is_by(encoder) and ahead.early.size == ahead.blocks_read() <= spans.size
    decreases spans.size - ahead.early.size

    batch = spans[ahead.early.size..limit].first_items(cores.count())
    ahead.hold(encode_all(size, batch, encoder, read), proof_only(encoder))
  }

  ahead
}

type Encoded { block: Block, text_checksum: u32, text: ProofOnly<List<u8>> }

fn encode_all<E: Copy>(
  size: ProofOnly<Size>,
  spans: [Span],
  encoder: Encoder,
  read: concurrent fn(Span) -> List<u8> fails E,
) -> List<Encoded> {
  proved require every span in spans { span.start <= span.end <= size }
  claim if succeeds {
    result.size == spans.size and every each in result { each.is_by(encoder) }
  }

  claim every log: List<u8> {
    if succeeds and is_reading(log, size) {
      every i, each in result { each.text == part_of(log, spans[i]) }
    }
  }

  cores.map(spans, span => Encoded.of(encoder, fetch(span, read)))
}

fn Encoded.of(encoder: Encoder, text: [u8]) -> Encoded {
  claim result.is_by(encoder)

  Encoded { block: encoder.encode(text), text_checksum: crc.crc32(0, text), text: proof_only(text) }
}

fn Lookahead.hold(edit self, take batch: List<Encoded>, encoder: ProofOnly<Encoder>) {
  spec first = (old @early).size

  proved require @is_by(encoder),
    first == @blocks_read(),
    every each in batch { each.is_by(encoder) }
  claim @is_by(encoder) and @early.size == @blocks_read() == first + batch.size
  claim (old @early).is_prefix_of(@early)
  claim every at, each in batch { @early[first + at].text == each.text }

  for at, each in take batch {
    invariant @is_by(encoder) and @early.size == @blocks_read() == first + at
    invariant every done in 0..at { @early[first + done].text == (old batch)[done].text }

    Encoded { block, text_checksum, text } = take each
    var early = Early { chosen: proof_only(block.stretches), block, text }
    @numbering.add_stretches(@blocks_read(), edit early.block.stretches)
    @early.push(early)
    @text_checksums.push(text_checksum)
  }
}

// Finds where the predictors that the early blocks don't use are first used, if they ever are.
fn Lookahead.survey_rest<E: Copy>(
  edit self,
  spans: [Span],
  encoder: Encoder,
  read: concurrent fn(Span) -> List<u8> fails E,
) {
  proved require @is_by(encoder), @blocks_read() <= spans.size
  claim @early == old @early
  claim if succeeds { @is_by(encoder) and @blocks_read() <= spans.size }

  while @blocks_read() < spans.size and not @has_seen_all(encoder) {
    invariant @is_by(encoder) and @blocks_read() <= spans.size
    decreases spans.size - @blocks_read()

    // Cores are idle as a batch ends, and what follows the last first use is wasted.
    next = @blocks_read()
    batch = spans[next..].first_items(max(next / 8, cores.count()))
    found = cores.map(batch, span => {
      text = read(span)
      (crc.crc32(0, text), encoder.predictors_for(text))
    })

    for at, (text_checksum, old_ids) in found {
      @numbering.add_ids(next + at, old_ids)
      @text_checksums.push(text_checksum)
    }
  }
}
