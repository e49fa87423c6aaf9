// Packs a log a block at a time, so that neither it nor the file has to be in memory. The caller's
// `read` returns any span of the log.
part lookahead, proofs/packer

import cores
import crc
import ./archive { are_kept, has_stretch }
import ./block { Block, Encoder, are_cheapest_for, max_text_size }
import ./block_reader { BlockReader }
import ./file_format { Head, checksum_size, signature_size }
import ./framing
import ./grid { Grid }
import ./guessing { guess_layout }
import ./meaning { block_bytes, block_start, rest_of }
import ./numbering { Numbering }
import ./predictor { Predictor }
import ./scanning
import ./sheet { Layout }
import ./span { Span }
import ./switches { Stretch, is_renumbered }
import ./training

// A long log's layout and predictors come from evenly spaced pieces of it.
const sample_pieces = 64
const piece_size = 32 * 1024

// All that has to be known before the first byte is written.
pub type Packer {
  spans: List<Span>,  // Where each block is in the log.
  encoder: Encoder,
  ahead: Lookahead,
  start: List<u8>,      // The file, up to its first block.
  reader: BlockReader,  // What an unpacker would make of `start`.
  pub readonly log_size: Size,
}
  // The blocks cover the log, and the start reads back as the predictors that were kept.
  claim cover(@spans, @log_size)
    and is_start(@start, @reader)
    and @reader.head.block_count == @spans.size
  claim @reader.head.layout == @encoder.layout
    and are_kept(@reader.head.predictors, @encoder.predictors, @ahead.numbering.old_ids)

  // Each of those is used by an early block, or was by a later one when it was surveyed.
  claim @ahead.has_its_first_uses() and @ahead.blocks_read() <= @spans.size

  // The early blocks have the cheapest switches for them.
  claim every each in @ahead.early {
    are_cheapest_for(each.block.stretches, each.text, @reader.head.layout, @reader.head.predictors)
  }

// Whether every read so far gave the log's bytes.
spec fn is_reading(log: [u8], size: Int) -> Bool {
  log.size == size and every fetch(span, _) returned text {
    if span.start <= span.end <= size { text == part_of(log, span) }
  }
}

// Whether the early blocks were encoded from this log.
pub spec fn Packer.is_for(self, log: [u8]) -> Bool { are_parts_of(@ahead.early, @spans, log) }

pub fn Packer.plan<E: Copy>(size: Size, read: concurrent fn(Span) -> List<u8> fails E) -> Packer {
  claim if succeeds { result.log_size == size }
  claim every log: List<u8> {
    if succeeds and is_reading(log, size) { result.is_for(log) }
  }

  (layout, predictors) = fit(size, sample_of(size, read, sample_pieces, piece_size))
  Packer.of(size, read, layout, predictors, max_text_size)
}

fn fit(log_size: Size, take sample: List<u8>) -> (Layout, List<Predictor>) {
  scale = max(log_size / max(sample.size, 1), 1)
  layout = guess_layout(sample)
  grid = grid_of(layout, sample)
  (layout, training.train(grid, scale))
}

// The text and its sheet are dropped here, before training needs the memory.
fn grid_of(layout: Layout, take text: List<u8>) -> Grid {
  sheet = scanning.parse(layout, text)
  Grid.of(sheet.rows, sheet.columns)
}

// Returns all of a short log, or else the whole lines of each piece.
fn sample_of<E>(
  log_size: Size,
  read: fn(Span) -> List<u8> fails E,
  pieces: Size,
  size: Size,
) -> List<u8> {
  if log_size <= pieces * size { return read(Span { start: 0, end: log_size }) }

  var sample = List<u8>()
  sample.reserve_exact(pieces * size)
  for i in 0..pieces {
    start = log_size / pieces * i
    piece = read(Span { start, end: start + size })
    end = piece.find_last('\n') else continue
    sample.extend(piece[piece.find_or_end('\n') + 1..end + 1])
  }

  sample
}

// Each block starts a new stretch, so the cheapest switches for each are the cheapest for the log.
fn Packer.of<E: Copy>(
  size: Size,
  read: concurrent fn(Span) -> List<u8> fails E,
  layout: Layout,
  predictors: [Predictor],
  block_size: Size,
) -> Packer {
  claim if succeeds { result.log_size == size }
  claim every log: List<u8> {
    if succeeds and is_reading(log, size) { result.is_for(log) }
  }

  spans = split(size, read, block_size)
  encoder = Encoder.new(layout, predictors)
  var ahead = encode_early(proof_only(size), spans, encoder, read)
  ahead.survey_rest(spans, encoder, read)
  Packer.starting_with(ahead, size, spans, encoder)
}

// Makes the file's start, with just the predictors that were seen to be used.
fn Packer.starting_with(
  take ahead: Lookahead,
  log_size: Size,
  take spans: List<Span>,
  take encoder: Encoder,
) -> Packer {
  proved require cover(spans, log_size), ahead.is_by(encoder), ahead.blocks_read() <= spans.size
  claim result.log_size == log_size and result.spans == spans and result.ahead == ahead

  predictors = ahead.numbering.old_ids.map(id => copy encoder.predictors[id])
  head = Head { layout: encoder.layout, predictors, block_count: spans.size }
  start = file_format.encode_start(head)
  reader = read_back(start, head) else panic("the packed log's start doesn't read back")
  prove every each in ahead.early {
    are_cheapest_for(each.block.stretches, each.text, head.layout, head.predictors)
  } by {
    archive.keeping_keeps_the_cheapest(
      encoder.layout, each.text, encoder.predictors, each.chosen, ahead.numbering.old_ids,
      head.predictors, each.block.stretches,
    )
  }

  Packer { spans, encoder, ahead, start, reader, log_size }
}

fn read_back(start: [u8], head: Head) -> BlockReader? {
  claim if result is some(reader) { is_start(start, reader) and reader.head == head }

  file_format.check_signature(start, start.size + checksum_size) catch _ { return none }
  reader = try BlockReader.of(start[signature_size..])
  if reader.head == head { reader } else { none }
}

// Cuts the log after whole lines, unless a line is too long for a block.
fn split<E>(size: Size, read: fn(Span) -> List<u8> fails E, block_size: Size) -> List<Span> {
  require block_size > 0
  claim if succeeds { cover(result, size) }

  var spans = List<Span>(), start: Size = 0
  while size - start > block_size {
    decreases size - start

    limit = start + block_size
    end = line_end_in(Span { start: max(limit - 512, start), end: limit }, read)
      else line_end_in(Span { start, end: limit }, read)
      else limit
    spans.push(Span { start, end })
    start = end
  }

  if start < size { spans.push(Span { start, end: size }) }
  spans
}

// Where the span's last whole line ends.
fn line_end_in<E>(span: Span, read: fn(Span) -> List<u8> fails E) -> Size? {
  claim if succeeds and result is some(end) { span.start < end <= span.end }

  span.start + (try fetch(span, read).find_last('\n')) + 1
}

// A block's text is read through here, so that claims can say what was read.
fn fetch<E>(span: Span, read: fn(Span) -> List<u8> fails E) -> List<u8> {
  claim if succeeds { result.size == span.end - span.start }

  text = read(span)
  if text.size != span.end - span.start { panic("a read gives all of its span, or fails") }
  text
}

// A block's text was different when it was read again.
pub data LogChanged {}

// A block as it goes into the file.
type Piece {
  number: Size,
  bytes: List<u8>,
  text_checksum: u32,
  text: ProofOnly<List<u8>>,
  first_text: ProofOnly<List<u8>>,  // An early block's switches were chosen for an earlier read.
}

// A file, as far as it has been written. `file` is all that was passed to `put`.
pub type Output<S> {
  pub sink: S,
  pub readonly size: Size = 0,
  file_checksum: u32 = 0,
  pub readonly text_checksums: List<u32> = [],  // Of the log's text in each block so far.
  pub readonly file: ProofOnly<List<u8>> = proof_only([]),
}
  claim @size == @file.size and @file_checksum == crc.crc32_of(0, @file)

fn Output.add<S, E>(edit self, bytes: [u8], put: concurrent fn(edit S, [u8]) fails E) {
  claim @file == if succeeds { old @file + bytes } else { old @file }

  put(edit @sink, bytes)
  (@file_checksum, @size) = (crc.crc32(@file_checksum, bytes), @size + bytes.size)
  @file = proof_only(@file + bytes)
}

// For the proof, the output so far is also known as a start and some pieces.
type Progress<S> {
  output: Output<S>,
  start: ProofOnly<List<u8>>,
  pieces: ProofOnly<List<Piece>> = proof_only([]),
}
  claim @output.file == @start + bytes_of(@pieces)

// Passes the file to `put` in order, while every core packs. If the log `may_have_changed` by the
// end, it's read once more, so that the file can't have parts of two different logs.
pub fn Packer.write<S: Owned, E: Copy>(
  self,
  read: concurrent fn(Span) -> List<u8> fails E,
  may_have_changed: fn() -> Bool fails E,
  take sink: S,
  put: concurrent fn(edit S, [u8]) fails E,
) -> Output<S> {
  claim if succeeds { meaning.uses_every_predictor(result.file) }

  // That each block reads back holds because `checked_bytes` tests it, and would panic.
  claim every log: List<u8> {
    if succeeds and is_reading(log, @log_size) {
      meaning.unpacks_to(result.file, log)
        and if @is_for(log) { meaning.has_cheapest_switches(result.file) }
    }
  }

  var output = Output { sink }
  output.add(@start, put)
  progress = cores.fold(
    List.filled_by(@spans.size, number => number),
    :in_order,
    Progress { output, start: proof_only(@start) },
    number => @piece(number, fetch(@spans[number], read)),
    (edit so_far, take piece) => so_far.add(piece, put),
  )

  if may_have_changed() { @check_unchanged(progress.output.text_checksums, read) }

  spec pieces = progress.pieces
  prove pieces.size == @spans.size
  prove every number, piece in pieces { piece.number == number }
  prove every log: List<u8> {
    if is_reading(log, @log_size) {
      every piece in pieces { piece.text == part_of(log, @spans[piece.number]) }
    }
  }

  output = take progress.output
  ending = output.file_checksum.le_bytes()
  output.add(ending, put)
  proof all_pieces_make_the_file(self, pieces, ending, output.file)
  prove every log: List<u8> {
    if is_reading(log, @log_size) {
      text_of(pieces) == log
        and if @is_for(log) {
          every piece in pieces { piece.first_text == piece.text }
        }
    }
  } by {
    if is_reading(log, @log_size) { parts_make_the_log(@spans, pieces, log, pieces.size) }
  }

  output
}

// Reads the log again, and fails unless its blocks still have these checksums.
pub fn Packer.check_unchanged<E: Copy>(
  self,
  text_checksums: [u32],
  read: concurrent fn(Span) -> List<u8> fails E,
) {
  if cores.map(@spans, span => crc.crc32(0, read(span))) != text_checksums { fail LogChanged {} }
}

inline fn Progress.add<S, E>(edit self, piece: Piece, put: concurrent fn(edit S, [u8]) fails E) {
  claim @start == old @start and if succeeds { @pieces == old @pieces + [piece] }

  @output.add(piece.bytes, put)
  @output.text_checksums.push(piece.text_checksum)
  @pieces = proof_only(@pieces + [piece])
}

fn Packer.piece(self, number: Size, text: [u8]) -> Piece {
  require number < @spans.size
  claim if succeeds {
    result.number == number and result.text == text and @has_piece(result)
  }

  text_checksum = crc.crc32(0, text)

  // The file's start was made from what this block held when it was first read.
  if @ahead.text_checksums.get(number) is some(first) and first != text_checksum {
    fail LogChanged {}
  }

  if @ahead.early.get(number) is some(early) {
    return Piece {
      number,
      bytes: @checked_bytes(early.block, text),
      text_checksum,
      text: proof_only(text),
      first_text: proof_only(early.text),
    }
  }

  numbering = @ahead.numbering
  var block = @encoder.encode(text), old_ids = copy numbering.old_ids
  spec before = block.stretches
  archive.renumber_stretches(edit block.stretches, edit old_ids)
  if old_ids.size > numbering.size() or not numbering.has_first_uses(number, block.stretches) {
    panic("the survey found just the predictors that are used")
  }

  proof archive.keeping_keeps_the_cheapest(
    @encoder.layout, text, @encoder.predictors, before, numbering.old_ids, @reader.head.predictors,
    block.stretches,
  )
  Piece {
    number,
    bytes: @checked_bytes(block, text),
    text_checksum,
    text: proof_only(text),
    first_text: proof_only(text),
  }
}

// The log may be deleted once it's packed, so a bug has to show now and not years later.
fn Packer.checked_bytes(self, block: Block, text: [u8]) -> List<u8> {
  claim @reader.text_of(result) == text and @reader.stretches_of(result) == block.stretches

  bytes = file_format.encode_block(block)
  if not @reads_back(bytes, block.stretches, text) {
    panic("the packed log doesn't unpack to the original")
  }

  bytes
}

fn Packer.reads_back(self, bytes: [u8], stretches: [Stretch], text: [u8]) -> Bool {
  @reader.stretches_of(bytes) is some(found)
    and found == stretches
    and @reader.text_of(bytes) is some(unpacked)
    and unpacked == text
}
