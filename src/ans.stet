// Writes and reads errors by range asymmetric numeral systems (rANS), which spends fractions of a
// bit, and so lets a steady channel cost almost nothing.
//
// A stream is two 64-bit states and then 32-bit words, all lowest byte first. The states take
// turns, so that the processor can work on two errors at once.
import ./error_code { Code, Token, extra_bits, lowest, slot_bits, slot_count }

// A state is never below this between errors. Both start at it, and must end at it when read back.
const floor: u64 = 1 << 32

// The reader gets the errors in the opposite order to the writer, so write the last one first.
pub type Writer { state: u64 = floor, other: u64 = floor, words: List<u32> = [] }

pub fn Writer.new() -> Writer { Writer {} }

pub inline fn Writer.put(edit self, code: Code, error: i32) {
  number = error_code.fold(error)
  token = code.sent_as(error_code.token_of(number))
  (@state, @other) = (@other, @state)
  if token >= 16 { @push_extra(u64(number - lowest(token)), extra_bits(token)) }
  @push(u64(code.starts[token]), u64(code.shares[token]), slot_bits)
}

// More than 16 bits at a time would shrink the state so far that costs drift from their prices.
inline fn Writer.push_extra(edit self, extra: u64, bits: Int) {
  if bits > 16 { @push(extra >> 16, 1, bits - 16) }
  @push(extra & 0xffff, 1, min(bits, 16))
}

// Adds a symbol that has `share` of 2^bits slots, from `start` on.
inline fn Writer.push(edit self, start: u64, share: u64, bits: Int) {
  if @state >> (64 - bits) >= share {
    @words.push(u32.wrap(@state))
    @state >>= 32
  }

  @state = ((@state / share) << bits) + @state % share + start
}

pub fn Writer.finish(take self) -> List<u8> {
  var stream = List<u8>()
  stream.put_le64(@state)
  stream.put_le64(@other)
  for word in reverse @words { stream.put_le32(word) }
  stream
}

// A code, arranged so that the reader can go from a slot to its token.
pub type Lookup { code: Code, tokens: [Token; slot_count] }

pub fn Lookup.new(code: Code) -> Lookup {
  var tokens = [Token(0); slot_count]
  for token, start in code.starts { tokens[start..start + code.shares[token]].fill(u8(token)) }
  Lookup { code, tokens }
}

pub data CutShort {}
pub type Reader { state: u64, other: u64, words: [u8] }

pub fn Reader.new(stream: [u8]) -> Reader {
  if stream.size < 16 { fail CutShort {} }
  Reader { state: stream.load_le64(0), other: stream.load_le64(8), words: stream[16..] }
}

pub inline fn Reader.next(edit self, lookup: Lookup) -> i32 {
  slot = @state % slot_count
  token = lookup.tokens[Int(slot)]
  offset = slot - u64(lookup.code.starts[token])
  @state = u64(lookup.code.shares[token]) * (@state >> slot_bits) + offset
  @refill()

  var number = u32(token)
  if token >= 16 {
    bits = extra_bits(token)
    number = lowest(token) + @pull(min(bits, 16))
    if bits > 16 { number += @pull(bits - 16) << 16 }
  }

  (@state, @other) = (@other, @state)
  error_code.unfold(number)
}

inline fn Reader.pull(edit self, bits: Int) -> u32 {
  value = u32(@state & ((u64(1) << bits) - 1))
  @state >>= bits
  @refill()
  value
}

inline fn Reader.refill(edit self) {
  if @state >= floor { return }
  word = @words.le32(0) else fail CutShort {}
  @state = (@state << 32) | u64(word)
  @words = @words[4..]
}

// Whether every error that was written has been read, and no more.
pub fn Reader.is_finished(self) -> Bool {
  @state == floor and @other == floor and @words.is_empty()
}
