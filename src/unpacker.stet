// Unpacks a file a block at a time, so that neither it nor the log has to be in memory.
part window, proofs/unpacker

import cores
import crc
import ./block { Block }
import ./block_reader { BlockReader }
import ./file_format { Head, Refusal, checksum_size, signature_size }
import ./framing
import ./meaning { block_start, is_sound, rest_of }
import ./span { Span }

// The file is read this much at a time, unless a block is larger.
const window_size = 256 * 1024

pub type Unpacker {
  pub readonly size: Size,
  pub readonly spans: List<Span>,  // Where each block is in the file.
  pub readonly reader: BlockReader,
}
  claim every span in @spans { span.start <= span.end <= @size }

// Whether the file is sound, and this has its head, and all of its blocks in order.
pub spec fn Unpacker.is_of(self, file: [u8]) -> Bool {
  file.size == @size
    and is_sound(file)
    and meaning.reader_of(file) == @reader
    and @spans.size == @reader.head.block_count
    and are_blocks(@spans, file, @reader.head)
}

// Refuses the same files as `file_format.decode`, and for the same reasons.
pub fn Unpacker.open<E>(
  size: Size,
  read: fn(Span) -> List<u8> fails E,
  window_bytes: Size = window_size,
) -> Unpacker {
  require window_bytes > 0
  claim before fetch(span, _) { span.start <= span.end <= size }

  // It accepts just the sound files, if `read` gives their bytes.
  claim every file: List<u8> {
    if is_reading(file, size) {
      (if succeeds { result.is_of(file) }) and (if is_sound(file) { never fails Refusal })
    }
  }

  file_format.check_signature(fetch(Span { start: 0, end: min(size, signature_size) }, read), size)
  check_checksum(size, read, window_bytes)

  end = size - checksum_size
  var window = FileWindow { at: signature_size, end, size: window_bytes }, spans = List<Span>()
  window.skip(:head, read)
  reader = BlockReader.of(fetch(Span { start: signature_size, end: window.at }, read))
    else fail Refusal.malformed
  block: Part = :block(reader.head)
  for number in 0..reader.head.block_count {
    invariant every file: List<u8> {
      if is_reading(file, size) {
        window.is_on(file)
          and meaning.reader_of(file) == reader
          and block_start(file, reader.head, number) == Int(window.at)
          and are_blocks(spans, file, reader.head)
      }
    }

    prove every file: List<u8> {
      if block_start(file, reader.head, number + 1) is none {
        block_start(file, reader.head, reader.head.block_count) is none
      }
    } by {
      meaning.no_block_follows_a_bad_one(file, reader.head, number + 1, reader.head.block_count)
    }

    start = window.at
    window.skip(block, read)
    spans.push(Span { start, end: window.at })
  }

  if window.at != end { fail Refusal.malformed }
  Unpacker { size, spans, reader }
}

// A log, as far as it has been written. `texts` is all that was passed to `put`.
pub type Output<S> { pub sink: S, pub readonly texts: ProofOnly<List<List<u8>>> = proof_only([]) }

inline fn Output.add<S, E>(edit self, text: [u8], put: concurrent fn(edit S, [u8]) fails E) {
  claim if succeeds { @texts == old @texts + [text] }

  put(edit @sink, text)
  @texts = proof_only(@texts + [text])
}

// Decodes on every core, and passes the blocks to `put` in order as they come.
pub fn Unpacker.write<S: Owned, E: Copy>(
  self,
  read: concurrent fn(Span) -> List<u8> fails E,
  take sink: S,
  put: concurrent fn(edit S, [u8]) fails E,
) -> Output<S> {
  claim every file: List<u8> {
    if succeeds and is_reading(file, @size) and @is_of(file) {
      meaning.unpacks_to(file, joined(result.texts))
    }
  }

  output = cores.fold(
    @spans,
    :in_order,
    Output { sink },
    span => @text_of(fetch(span, read)),
    (edit so_far, take text) => so_far.add(text, put),
  )
  prove every file: List<u8> {
    if is_reading(file, @size) { @has_texts(output.texts, file) }
  }

  proof all_texts_make_the_log(self, output.texts)
  output
}

// The same, for an `add` that has to stay on this core. For claims, it returns what it passed.
pub fn Unpacker.write_in_batches<E: Copy>(
  self,
  read: concurrent fn(Span) -> List<u8> fails E,
  add: fn([u8]) fails E,
) -> ProofOnly<List<List<u8>>> {
  claim every file: List<u8> {
    if succeeds and is_reading(file, @size) and @is_of(file) {
      meaning.unpacks_to(file, joined(result))
    }
  }

  var texts: ProofOnly<List<List<u8>>> = proof_only([]), done: Size = 0
  while done < @spans.size {
    invariant texts.size == done <= @spans.size
    invariant every file: List<u8> {
      if is_reading(file, @size) { @has_texts(texts, file) }
    }

    decreases @spans.size - done

    batch =
      cores.map(@spans[done..].first_items(2 * cores.count()), span => @text_of(fetch(span, read)))
    spec before = texts
    for at, text in batch {
      invariant texts == before + batch[..at]

      add(text)
      texts = proof_only(texts + [text])
    }

    done += batch.size
  }

  proof all_texts_make_the_log(self, texts)
  texts
}

pub spec fn joined(texts: [List<u8>]) -> [u8] { texts.flat_map(text => text) }

// Returns the piece of the log that one block's bytes stand for.
pub fn Unpacker.text_of(self, bytes: [u8]) -> List<u8> fails Refusal {
  claim never panics
  claim terminates
  claim @reader.text_of(bytes) == if succeeds { result } else { none }

  @reader.text_of(bytes) else fail :malformed
}

// Reads one block's bytes, without decoding its errors.
pub fn Unpacker.block_of(self, bytes: [u8]) -> Block fails Refusal {
  claim never panics
  claim terminates
  claim if succeeds {
    result.outline.is_outline(@reader.head.layout.notations.size)
  }

  (block, _) = file_format.decode_block(bytes, @reader.head) else fail :malformed
  block
}

// Every read goes through here, so that claims can say what was read.
fn fetch<E>(span: Span, read: fn(Span) -> List<u8> fails E) -> List<u8> { read(span) }

// Whether every read so far gave the file's bytes.
spec fn is_reading(file: [u8], size: Int) -> Bool {
  file.size == size and every fetch(span, _) returned bytes {
    if span.start <= span.end <= size { bytes == file[span.start..span.end] }
  }
}

fn check_checksum<E>(size: Size, read: fn(Span) -> List<u8> fails E, window_bytes: Size) {
  require size >= checksum_size, window_bytes > 0
  claim every file: List<u8> {
    if is_reading(file, size) {
      if meaning.has_right_checksum(file) { never fails Refusal } else { fails }
    }
  }

  end = size - checksum_size
  var checksum: u32 = 0
  for start in 0..end by window_bytes {
    invariant every file: List<u8> {
      if is_reading(file, size) { checksum == crc.crc32_of(0, file[..min(start, end)]) }
    }

    next = min(start + window_bytes, end)
    checksum = crc.crc32(checksum, fetch(Span { start, end: next }, read))
  }

  if fetch(Span { start: end, end: size }, read).le32(0) != checksum { fail Refusal.bad_checksum }
}
