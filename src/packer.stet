// Packs a log a block at a time, so that neither it nor the file has to be in memory. The caller's
// `read` returns any span of the log.
import cores
import crc
import ./archive { Archive }
import ./block { Block, Decoder, Encoder, max_text_size }
import ./file_format { Head, signature_size }
import ./grid { Grid, Span }
import ./guessing { guess_layout }
import ./predictor { Predictor }
import ./scanning
import ./sheet { Layout }
import ./switches { PredictorId }
import ./training

// A long log's layout and predictors come from evenly spaced pieces of it.
const sample_pieces = 64
const piece_size = 32 * 1024

// The file starts with the predictors that are used, in the order that they're first used. So a few
// early blocks are encoded before anything is written, until they've used them all.
pub type Packer {
  spans: List<Span>,  // Where each block is in the log.
  encoder: Encoder,
  early: List<Block>,
  early_checksums: List<u32>,  // Of those blocks' texts.
  old_ids: List<PredictorId>,  // The encoder's number for each of the file's predictors.
  start: List<u8>,             // The file, up to its first block.

  // What an unpacker would make of `start`.
  head: Head,
  decoder: Decoder,
}
  claim @decoder.channels() == @head.layout.notations.size
    and @decoder.predictor_count() == @head.predictors.size

pub fn Packer.plan<E: Copy>(size: Size, read: concurrent fn(Span) -> List<u8> fails E) -> Packer {
  (layout, predictors) = fit(size, sample_of(size, read, sample_pieces, piece_size))
  Packer.of(size, read, layout, predictors, max_text_size)
}

fn fit(log_size: Size, take sample: List<u8>) -> (Layout, List<Predictor>) {
  scale = max(log_size / max(sample.size, 1), 1)
  layout = guess_layout(sample)
  grid = grid_of(layout, sample)
  (layout, training.train(grid, scale))
}

// The text and its sheet are dropped here, before training needs the memory.
fn grid_of(layout: Layout, take text: List<u8>) -> Grid {
  sheet = scanning.parse(layout, text)
  Grid.of(sheet.rows, sheet.columns)
}

// Returns all of a short log, or else the whole lines of each piece.
fn sample_of<E>(
  log_size: Size,
  read: fn(Span) -> List<u8> fails E,
  pieces: Size,
  size: Size,
) -> List<u8> {
  if log_size <= pieces * size { return read(Span { start: 0, end: log_size }) }

  var sample = List<u8>()
  sample.reserve_exact(pieces * size)
  for i in 0..pieces {
    start = log_size / pieces * i
    piece = read(Span { start, end: start + size })
    end = piece.find_last('\n') else continue
    sample.extend(piece[piece.find_or_end('\n') + 1..end + 1])
  }

  sample
}

// Each block starts a new stretch, so the cheapest switches for each are the cheapest for the log.
fn Packer.of<E: Copy>(
  size: Size,
  read: concurrent fn(Span) -> List<u8> fails E,
  layout: Layout,
  predictors: [Predictor],
  block_size: Size,
) -> Packer {
  spans = split(size, read, block_size)
  encoder = Encoder.new(layout, predictors)
  var early = List<Block>(), early_checksums = List<u32>(), used = Set<u8>()
  while early.size < spans.size and used.size < predictors.size {
    batch = spans[early.size..].first_items(max(early.size, cores.count()))
    encoded = cores.map(batch, span => {
      text = read(span)
      (encoder.encode(text), crc.crc32(0, text))
    })

    for (block, checksum) in take encoded {
      for stretch in block.stretches { used.add(stretch.predictor) }
      early.push(block)
      early_checksums.push(checksum)
    }
  }

  (packed, old_ids) = Archive.of(layout, predictors, early)
  start = file_format.encode_start(packed, spans.size)
  head = read_back(start, spans.size) else panic("the packed log's start doesn't read back")
  decoder = Decoder.new(head.layout, head.predictors)
  Packer { spans, encoder, early: packed.blocks, early_checksums, old_ids, start, head, decoder }
}

fn read_back(start: [u8], block_count: Size) -> Head? {
  file_format.check_signature(start, start.size + file_format.checksum_size) catch _ { return none }
  (head, size) = try file_format.decode_head(start[signature_size..])
  if signature_size + size == start.size and head.block_count == block_count { head } else { none }
}

// Cuts the log after whole lines, unless a line is too long for a block.
fn split<E>(size: Size, read: fn(Span) -> List<u8> fails E, block_size: Size) -> List<Span> {
  require block_size > 0

  var spans = List<Span>(), start: Size = 0
  while size - start > block_size {
    limit = start + block_size
    end = line_end_in(Span { start: max(limit - 512, start), end: limit }, read)
      else line_end_in(Span { start, end: limit }, read)
      else limit
    spans.push(Span { start, end })
    start = end
  }

  if start < size { spans.push(Span { start, end: size }) }
  spans
}

// Where the span's last whole line ends.
fn line_end_in<E>(span: Span, read: fn(Span) -> List<u8> fails E) -> Size? {
  span.start + (try read(span).find_last('\n')) + 1
}

// An early block's text was different when it was read again.
pub data LogChanged {}

// Passes the file to `put` in order, while every core packs. Returns `out`, and the file's size.
pub fn Packer.write<S: Owned, E: Copy>(
  self,
  read: concurrent fn(Span) -> List<u8> fails E,
  take out: S,
  put: concurrent fn(edit S, [u8]) fails E,
) -> (S, Size) {
  var file = Progress { out, checksum: crc.crc32(0, @start), size: @start.size }
  put(edit file.out, @start)
  file = cores.fold(
    List.filled_by(@spans.size, index => index),
    :in_order,
    file,
    index => @block_bytes(index, read(@spans[index])),
    (edit so_far, take bytes) => {
      put(edit so_far.out, bytes)
      (so_far.checksum, so_far.size) = (crc.crc32(so_far.checksum, bytes), so_far.size + bytes.size)
    },
  )

  put(edit file.out, file.checksum.le_bytes())
  (take file.out, file.size + file_format.checksum_size)
}

type Progress<S> { out: S, checksum: u32, size: Size }

fn Packer.block_bytes(self, index: Int, text: [u8]) -> List<u8> {
  claim if succeeds { @unpacks_to(result, text) }

  bytes = if index < @early.size {
    if crc.crc32(0, text) != @early_checksums[index] { fail LogChanged {} }
    file_format.encode_block(@early[index])
  } else {
    var block = @encoder.encode(text), old_ids = copy @old_ids
    archive.renumber_stretches(edit block.stretches, edit old_ids)
    file_format.encode_block(block)
  }

  // The log may be deleted once it's packed, so a bug has to show now and not years later.
  if not @unpacks_to(bytes, text) { panic("the packed log doesn't unpack to the original") }
  bytes
}

fn Packer.unpacks_to(self, bytes: [u8], text: [u8]) -> Bool {
  (block, size) = file_format.decode_block(bytes, @head) else return false
  var rest = text, is_same = size == bytes.size
  @decoder.decode_to(block, piece => {
    if rest.strip_prefix(piece) is some(after) { rest = after } else { is_same = false }
  }) catch _ {
    return false
  }

  is_same and rest.is_empty()
}
