// Packs a log a block at a time, so that neither it nor the file has to be in memory. The caller's
// `read` returns any span of the log.
part proofs/packer

import cores
import crc
import ./archive { Archive, are_kept, has_stretch, is_used }
import ./block { Block, Encoder, are_cheapest_for, max_text_size }
import ./block_reader { BlockReader }
import ./file_format { Head, checksum_size, signature_size }
import ./framing
import ./grid { Grid, Span }
import ./guessing { guess_layout }
import ./meaning { block_bytes, block_start, rest_of }
import ./predictor { Predictor }
import ./scanning
import ./sheet { Layout }
import ./switches { PredictorId, Stretch }
import ./training

// A long log's layout and predictors come from evenly spaced pieces of it.
const sample_pieces = 64
const piece_size = 32 * 1024

// Nearly every drive has used all of its predictors by then.
const early_blocks_per_core = 2

// The file starts with the predictors that are used, in the order that they're first used. So
// blocks are read before anything is written, until they've used them all. A few early ones are
// encoded and held. Any later ones are only surveyed, and their switches are chosen again as
// they're written.
pub type Packer {
  spans: List<Span>,  // Where each block is in the log.
  encoder: Encoder,
  early: List<Block>,
  checksums: List<u32>,        // Of the early blocks' texts, and then the surveyed ones'.
  old_ids: List<PredictorId>,  // The encoder's number for each of the file's predictors.
  early_id_count: Size,        // How many of those the early blocks use.
  late_uses: List<FirstUse>,   // One for each of the rest.
  start: List<u8>,             // The file, up to its first block.

  reader: BlockReader,  // What an unpacker would make of `start`.
  pub readonly log_size: Size,
  early_texts: ProofOnly<List<List<u8>>>,
}
  // The blocks cover the log, and the start reads back as the predictors that were kept.
  claim cover(@spans, @log_size)
    and is_start(@start, @reader)
    and @reader.head.block_count == @spans.size
  claim @reader.head.layout == @encoder.layout
    and are_kept(@reader.head.predictors, @encoder.predictors, @old_ids)

  // Each of those is used by an early block, or was by a later one when it was surveyed.
  claim @early.size <= @spans.size and every id in 0..@early_id_count { is_used(@early, id) }
  claim @old_ids.size == @early_id_count + @late_uses.size
    and every use in @late_uses { @early.size <= use.block < @spans.size }

  // The early blocks have the cheapest switches for them.
  claim @early_texts.size == @early.size
  claim every i, block in @early {
    are_cheapest_for(block.stretches, @early_texts[i], @reader.head.layout, @reader.head.predictors)
  }

// Whether every read so far gave the log's bytes.
spec fn is_reading(log: [u8], size: Int) -> Bool {
  log.size == size and every fetch(span, _) returned text {
    if span.start <= span.end <= size { text == part_of(log, span) }
  }
}

// Whether the early blocks were encoded from this log.
pub spec fn Packer.is_for(self, log: [u8]) -> Bool { are_parts_of(@early_texts, @spans, log) }

pub fn Packer.plan<E: Copy>(size: Size, read: concurrent fn(Span) -> List<u8> fails E) -> Packer {
  claim if succeeds { result.log_size == size }
  claim every log: List<u8> {
    if succeeds and is_reading(log, size) { result.is_for(log) }
  }

  (layout, predictors) = fit(size, sample_of(size, read, sample_pieces, piece_size))
  Packer.of(size, read, layout, predictors, max_text_size)
}

fn fit(log_size: Size, take sample: List<u8>) -> (Layout, List<Predictor>) {
  scale = max(log_size / max(sample.size, 1), 1)
  layout = guess_layout(sample)
  grid = grid_of(layout, sample)
  (layout, training.train(grid, scale))
}

// The text and its sheet are dropped here, before training needs the memory.
fn grid_of(layout: Layout, take text: List<u8>) -> Grid {
  sheet = scanning.parse(layout, text)
  Grid.of(sheet.rows, sheet.columns)
}

// Returns all of a short log, or else the whole lines of each piece.
fn sample_of<E>(
  log_size: Size,
  read: fn(Span) -> List<u8> fails E,
  pieces: Size,
  size: Size,
) -> List<u8> {
  if log_size <= pieces * size { return read(Span { start: 0, end: log_size }) }

  var sample = List<u8>()
  sample.reserve_exact(pieces * size)
  for i in 0..pieces {
    start = log_size / pieces * i
    piece = read(Span { start, end: start + size })
    end = piece.find_last('\n') else continue
    sample.extend(piece[piece.find_or_end('\n') + 1..end + 1])
  }

  sample
}

// Each block starts a new stretch, so the cheapest switches for each are the cheapest for the log.
fn Packer.of<E: Copy>(
  size: Size,
  read: concurrent fn(Span) -> List<u8> fails E,
  layout: Layout,
  predictors: [Predictor],
  block_size: Size,
) -> Packer {
  claim if succeeds { result.log_size == size }
  claim every log: List<u8> {
    if succeeds and is_reading(log, size) { result.is_for(log) }
  }

  spans = split(size, read, block_size)
  encoder = Encoder.new(layout, predictors)
  early = encode_early(proof_only(size), spans, encoder, read)
  survey = survey_after(early, spans, encoder, read)
  Packer.starting_with(early, survey, size, spans, encoder)
}

// Encodes blocks until they've used every predictor, or no more may be held.
fn encode_early<E: Copy>(
  size: ProofOnly<Size>,
  spans: [Span],
  encoder: Encoder,
  read: concurrent fn(Span) -> List<u8> fails E,
) -> List<Early> {
  proved require cover(spans, size)
  claim if succeeds {
    result.size <= spans.size and every each in result { each.is_by(encoder) }
  }

  claim every log: List<u8> {
    if succeeds and is_reading(log, size) {
      every i, each in result { each.text == part_of(log, spans[i]) }
    }
  }

  limit = min(spans.size, early_blocks_per_core * cores.count())
  var early = List<Early>(), used = Set<u8>()
  while early.size < limit and used.size < encoder.predictors.size {
    invariant early.size <= spans.size and every each in early { each.is_by(encoder) }
    invariant every log: List<u8> {
      if is_reading(log, size) {
        every i, each in early { each.text == part_of(log, spans[i]) }
      }
    }

    decreases spans.size - early.size

    batch = spans[early.size..limit].first_items(cores.count())
    encoded = cores.map(batch, span => Early.of(encoder, fetch(span, read)))
    for each in encoded {
      for stretch in each.block.stretches { used.add(stretch.predictor) }
    }

    early.append(encoded)
  }

  early
}

// What's remembered of the blocks that were surveyed.
type Survey { checksums: List<u32> = [], first_uses: List<FirstUse> = [] }

type FirstUse { old_id: PredictorId, block: Size }

// Finds where the predictors that the early blocks don't use are first used, if they ever are.
fn survey_after<E: Copy>(
  early: [Early],
  spans: [Span],
  encoder: Encoder,
  read: concurrent fn(Span) -> List<u8> fails E,
) -> Survey {
  claim if succeeds {
    every use in result.first_uses { early.size <= use.block < spans.size }
  }

  var used = Set<u8>()
  for each in early {
    for stretch in each.block.stretches { used.add(stretch.predictor) }
  }

  var survey = Survey {}, next = early.size
  while next < spans.size and used.size < encoder.predictors.size {
    decreases spans.size - next

    // Cores are idle as a batch ends, and what follows the last first use is wasted.
    batch = spans[next..].first_items(max(next / 8, cores.count()))
    found = cores.map(batch, span => {
      text = read(span)
      (crc.crc32(0, text), encoder.predictors_for(text))
    })

    for at, (checksum, old_ids) in found {
      survey.checksums.push(checksum)
      for old_id in old_ids {
        if used.add(old_id) {
          survey.first_uses.push(FirstUse { old_id, block: next + at })
        }
      }
    }

    next += batch.size
  }

  survey
}

// Keeps the predictors that the early blocks and the surveyed ones use.
fn Packer.starting_with(
  take early: List<Early>,
  take survey: Survey,
  log_size: Size,
  take spans: List<Span>,
  take encoder: Encoder,
) -> Packer {
  proved require cover(spans, log_size),
    early.size <= spans.size,
    every each in early { each.is_by(encoder) },
    every use in survey.first_uses { early.size <= use.block < spans.size }
  claim result.log_size == log_size and result.spans == spans
  claim result.early_texts == early.map(each => each.text)

  spec before = early
  early_texts: ProofOnly<List<List<u8>>> = proof_only(early.map(each => each.text))
  checksums = early.map(each => each.checksum) + survey.checksums
  var blocks = List<Block>()
  for each in take early { blocks.push(take each.block) }

  (packed, early_ids) = Archive.of(encoder.layout, encoder.predictors, blocks)
  old_ids = early_ids + survey.first_uses.map(use => use.old_id)
  predictors = old_ids.map(id => copy encoder.predictors[id])
  head = Head { layout: encoder.layout, predictors, block_count: spans.size }
  start = file_format.encode_start(head)
  reader = read_back(start, head) else panic("the packed log's start doesn't read back")
  prove every i, block in packed.blocks {
    are_cheapest_for(block.stretches, early_texts[i], head.layout, head.predictors)
  } by {
    archive.keeping_keeps_the_cheapest(
      encoder.layout,
      early_texts[i],
      encoder.predictors,
      before[i].block.stretches,
      old_ids,
      head.predictors,
      block.stretches,
    )
  }

  Packer {
    spans,
    encoder,
    early: packed.blocks,
    checksums,
    old_ids,
    early_id_count: early_ids.size,
    late_uses: survey.first_uses,
    start,
    reader,
    log_size,
    early_texts,
  }
}

type Early { block: Block, checksum: u32, text: ProofOnly<List<u8>> }

fn Early.of(encoder: Encoder, text: [u8]) -> Early {
  claim result.is_by(encoder)

  Early { block: encoder.encode(text), checksum: crc.crc32(0, text), text: proof_only(text) }
}

fn read_back(start: [u8], head: Head) -> BlockReader? {
  claim if result is some(reader) { is_start(start, reader) and reader.head == head }

  file_format.check_signature(start, start.size + checksum_size) catch _ { return none }
  reader = try BlockReader.of(start[signature_size..])
  if reader.head == head { reader } else { none }
}

// Cuts the log after whole lines, unless a line is too long for a block.
fn split<E>(size: Size, read: fn(Span) -> List<u8> fails E, block_size: Size) -> List<Span> {
  require block_size > 0
  claim if succeeds { cover(result, size) }

  var spans = List<Span>(), start: Size = 0
  while size - start > block_size {
    invariant start <= size and cover(spans, start)
    decreases size - start

    limit = start + block_size
    end = line_end_in(Span { start: max(limit - 512, start), end: limit }, read)
      else line_end_in(Span { start, end: limit }, read)
      else limit
    spans.push(Span { start, end })
    start = end
  }

  if start < size { spans.push(Span { start, end: size }) }
  spans
}

// Where the span's last whole line ends.
fn line_end_in<E>(span: Span, read: fn(Span) -> List<u8> fails E) -> Size? {
  claim if succeeds and result is some(end) { span.start < end <= span.end }

  span.start + (try fetch(span, read).find_last('\n')) + 1
}

// A block's text is read through here, so that claims can say what was read.
fn fetch<E>(span: Span, read: fn(Span) -> List<u8> fails E) -> List<u8> {
  claim if succeeds { result.size == span.end - span.start }

  text = read(span)
  if text.size != span.end - span.start { panic("a read gives all of its span, or fails") }
  text
}

// A block's text was different when it was read again.
pub data LogChanged {}

// A block as it goes into the file.
type Piece {
  number: Size,
  bytes: List<u8>,
  text_checksum: u32,
  text: ProofOnly<List<u8>>,
  first_text: ProofOnly<List<u8>>,  // An early block's switches were chosen for an earlier read.
}

// A file, as far as it has been written. `file` is all that was passed to `put`.
pub type Output<S> {
  pub sink: S,
  pub readonly size: Size = 0,
  checksum: u32 = 0,
  pub readonly text_checksums: List<u32> = [],  // Of each block's text, once the file is whole.
  pub readonly file: ProofOnly<List<u8>> = proof_only([]),
}
  claim @size == @file.size and @checksum == crc.crc32_of(0, @file)

fn Output.add<S, E>(edit self, bytes: [u8], put: concurrent fn(edit S, [u8]) fails E) {
  claim @file == if succeeds { old @file + bytes } else { old @file }

  put(edit @sink, bytes)
  (@checksum, @size) = (crc.crc32(@checksum, bytes), @size + bytes.size)
  @file = proof_only(@file + bytes)
}

type Progress<S> {
  output: Output<S>,
  text_checksums: List<u32> = [],
  start: ProofOnly<List<u8>>,
  pieces: ProofOnly<List<Piece>> = proof_only([]),
}
  claim @output.file == @start + bytes_of(@pieces)

// Passes the file to `put` in order, while every core packs. If the log `may_have_changed` by the
// end, it's read once more, so that the file can't have parts of two different logs.
pub fn Packer.write<S: Owned, E: Copy>(
  self,
  read: concurrent fn(Span) -> List<u8> fails E,
  may_have_changed: fn() -> Bool fails E,
  take sink: S,
  put: concurrent fn(edit S, [u8]) fails E,
) -> Output<S> {
  claim if succeeds { meaning.uses_every_predictor(result.file) }

  // That each block reads back holds because `checked_bytes` tests it, and would panic.
  claim every log: List<u8> {
    if succeeds and is_reading(log, @log_size) {
      meaning.unpacks_to(result.file, log)
        and if @is_for(log) { meaning.has_cheapest_switches(result.file) }
    }
  }

  var output = Output { sink }
  output.add(@start, put)
  progress = cores.fold(
    List.filled_by(@spans.size, number => number),
    :in_order,
    Progress { output, start: proof_only(@start) },
    number => @piece(number, fetch(@spans[number], read)),
    (edit so_far, take piece) => so_far.add(piece, put),
  )

  if may_have_changed() { @check_unchanged(progress.text_checksums, read) }

  spec pieces = progress.pieces
  prove pieces.size == @spans.size
  prove every number, piece in pieces { piece.number == number }
  prove every log: List<u8> {
    if is_reading(log, @log_size) {
      every piece in pieces { piece.text == part_of(log, @spans[piece.number]) }
    }
  }

  output = take progress.output
  output.text_checksums = take progress.text_checksums
  ending = output.checksum.le_bytes()
  output.add(ending, put)
  proof all_pieces_make_the_file(self, pieces, ending, output.file)
  prove every log: List<u8> {
    if is_reading(log, @log_size) {
      text_of(pieces) == log
        and if @is_for(log) {
          every piece in pieces { piece.first_text == piece.text }
        }
    }
  } by {
    if is_reading(log, @log_size) { parts_make_the_log(@spans, pieces, log, pieces.size) }
  }

  output
}

// Reads the log again, and fails unless its blocks still have these checksums.
pub fn Packer.check_unchanged<E: Copy>(
  self,
  checksums: [u32],
  read: concurrent fn(Span) -> List<u8> fails E,
) {
  if cores.map(@spans, span => crc.crc32(0, read(span))) != checksums { fail LogChanged {} }
}

inline fn Progress.add<S, E>(edit self, piece: Piece, put: concurrent fn(edit S, [u8]) fails E) {
  claim @start == old @start and if succeeds { @pieces == old @pieces + [piece] }

  @output.add(piece.bytes, put)
  @text_checksums.push(piece.text_checksum)
  @pieces = proof_only(@pieces + [piece])
}

fn Packer.piece(self, number: Size, text: [u8]) -> Piece {
  require number < @spans.size
  claim if succeeds {
    result.number == number and result.text == text and @has_piece(result)
  }

  text_checksum = crc.crc32(0, text)
  if number < @checksums.size and text_checksum != @checksums[number] { fail LogChanged {} }
  if number < @early.size {
    bytes = @checked_bytes(@early[number], text)
    return Piece {
      number,
      bytes,
      text_checksum,
      text: proof_only(text),
      first_text: proof_only(@early_texts[number]),
    }
  }

  var block = @encoder.encode(text), old_ids = copy @old_ids
  spec before = block.stretches
  archive.renumber_stretches(edit block.stretches, edit old_ids)
  if old_ids.size > @old_ids.size or not @has_late_uses(number, block.stretches) {
    panic("the survey found just the predictors that are used")
  }

  proof archive.keeping_keeps_the_cheapest(
    @encoder.layout, text, @encoder.predictors, before, @old_ids, @reader.head.predictors,
    block.stretches,
  )
  Piece {
    number,
    bytes: @checked_bytes(block, text),
    text_checksum,
    text: proof_only(text),
    first_text: proof_only(text),
  }
}

// Whether the stretches use each predictor that the survey first found in this block.
fn Packer.has_late_uses(self, number: Size, stretches: [Stretch]) -> Bool {
  claim if result { @are_late_uses_in(number, stretches) }

  for at, use in @late_uses {
    id = @early_id_count + at
    if use.block == number and not stretches.any(stretch => stretch.predictor == id) {
      return false
    }
  }

  true
}

// The log may be deleted once it's packed, so a bug has to show now and not years later.
fn Packer.checked_bytes(self, block: Block, text: [u8]) -> List<u8> {
  claim @reader.text_of(result) == text and @reader.stretches_of(result) == block.stretches

  bytes = file_format.encode_block(block)
  if not @reads_back(bytes, block.stretches, text) {
    panic("the packed log doesn't unpack to the original")
  }

  bytes
}

fn Packer.reads_back(self, bytes: [u8], stretches: [Stretch], text: [u8]) -> Bool {
  @reader.stretches_of(bytes) is some(found)
    and found == stretches
    and @reader.text_of(bytes) is some(unpacked)
    and unpacked == text
}
