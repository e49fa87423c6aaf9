// Finds where a file's head and blocks end, while holding only a little of it.
part of unpacker

type Part = head | block(Head)

spec fn Part.size_in(self, bytes: [u8]) -> Int? {
  match self {
    :head => framing.head_size(bytes)
    :block(head) => head.block_size(bytes)
  }
}

fn Part.measure(self, bytes: [u8]) -> Size? {
  claim never panics
  claim if result is some(size) {
    size <= bytes.size and @size_in(bytes) == Int(size)
  } else {
    @size_in(bytes) is none
  }

  match self {
    :head => (try file_format.decode_head(bytes)).1
    :block(head) => (try file_format.decode_block(bytes, head)).1
  }
}

// The file has been read up to `at`, and `bytes[used..]` is some of what follows.
type FileWindow {
  at: Size,
  end: Size,
  size: Size where it > 0,
  bytes: List<u8> = [],
  used: Size = 0,
  last_size: Size = 0,  // Of the last part, which the next is likely to be near.
}
  claim @used <= @bytes.size and @at + @bytes.size - @used <= @end

spec fn FileWindow.is_on(self, file: [u8]) -> Bool {
  @used <= @bytes.size and @bytes[@used..].is_prefix_of(rest_of(file, @at))
}

// The file doesn't say how long a part is, so this reads more until all of it is there.
fn FileWindow.skip<E>(edit self, part: Part, read: fn(Span) -> List<u8> fails E) {
  claim @end == old @end and @at >= old @at
  claim every file: List<u8> {
    if is_reading(file, @end + checksum_size) and (old self).is_on(file) {
      size = part.size_in(rest_of(file, old @at))
      (if succeeds { size == @at - old @at and @is_on(file) })
        and (if size is not none { never fails Refusal })
    }
  }

  loop {
    invariant every file: List<u8> {
      if is_reading(file, @end + checksum_size) and (old self).is_on(file) { @is_on(file) }
    }

    decreases @end - @at - (@bytes.size - @used)

    had = @bytes.size - @used
    is_all = @at + had >= @end
    prove every file: List<u8> {
      if @is_on(file) and part.size_in(@bytes[@used..]) is some(size) {
        part.size_in(rest_of(file, @at)) == size
      }
    } by {
      part_reads_the_same(part, @bytes[@used..], rest_of(file, @at))
    }

    if (is_all or had > @last_size + @last_size / 8)
        and part.measure(@bytes[@used..]) is some(size) {
      (@at, @used, @last_size) = (@at + size, @used + size, size)
      return
    }

    if is_all { fail Refusal.malformed }
    end = min(@at + max(@size, 2 * max(had, @last_size)), @end)
    bytes = fetch(Span { start: @at, end }, read)
    if bytes.size != end - @at { fail Refusal.bad_checksum }
    (@bytes, @used) = (bytes, 0)
  }
}
