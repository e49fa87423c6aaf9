// Unpacks a file a block at a time, so that neither it nor the log has to be in memory.
import crc
import ./block { Decoder }
import ./file_format { Head, Refusal, checksum_size, signature_size }
import ./grid { Span }

// The file is read this much at a time, unless a block is larger.
const window_size = 256 * 1024

pub type Unpacker {
  pub readonly spans: List<Span>,  // Where each block is in the file.
  head: Head,
  decoder: Decoder,
}
  claim @decoder.channels() == @head.layout.notations.size
    and @decoder.predictor_count() == @head.predictors.size

// Refuses the same files as `file_format.decode`, and for the same reasons.
pub fn Unpacker.open<E>(
  size: Size,
  read: fn(Span) -> List<u8> fails E,
  window_bytes: Size = window_size,
) -> Unpacker {
  require window_bytes > 0

  file_format.check_signature(read(Span { start: 0, end: min(size, signature_size) }), size)
  end = size - checksum_size
  var checksum: u32 = 0
  for start in 0..end by window_bytes {
    checksum = crc.crc32(checksum, read(Span { start, end: min(start + window_bytes, end) }))
  }

  if read(Span { start: end, end: size }).le32(0) != checksum { fail Refusal.bad_checksum }

  var window = Window { at: signature_size, end, size: window_bytes }, spans = List<Span>()
  head = window.next(read, bytes => file_format.decode_head(bytes))
  for _ in 0..head.block_count {
    start = window.at
    _ = window.next(read, bytes => file_format.decode_block(bytes, head))
    spans.push(Span { start, end: window.at })
  }

  if window.at != end { fail Refusal.malformed }
  Unpacker { spans, decoder: Decoder.new(head.layout, head.predictors), head }
}

// Returns the piece of the log that one block's bytes stand for.
pub fn Unpacker.text_of(self, bytes: [u8]) -> List<u8> fails Refusal {
  claim never panics
  claim terminates

  (block, _) = file_format.decode_block(bytes, @head) else fail :malformed
  @decoder.decode(block) catch _ { fail :malformed }
}

// The file has been read up to `at`, and `bytes[used..]` is some of what follows.
type Window {
  at: Size,
  end: Size,
  size: Size,
  bytes: List<u8> = [],
  used: Size = 0,
  last_size: Size = 0,  // Of the last part, which the next is likely to be near.
}

// The file doesn't say how long a part is, so this reads more until `decode` accepts it.
fn Window.next<T: Owned, E>(
  edit self,
  read: fn(Span) -> List<u8> fails E,
  decode: fn([u8]) -> (T, Size)?,
) -> T {
  loop {
    had = @bytes.size - @used
    is_all = @at + had >= @end
    if (is_all or had > @last_size + @last_size / 8)
        and decode(@bytes[@used..]) is some((part, size)) {
      (@at, @used, @last_size) = (@at + size, @used + size, size)
      return part
    }

    if is_all { fail Refusal.malformed }
    @bytes = read(Span { start: @at, end: min(@at + max(@size, 2 * max(had, @last_size)), @end) })
    @used = 0
  }
}
