// Writes and reads errors by range asymmetric numeral systems (rANS), which spends fractions of a
// bit, and so lets a steady channel cost almost nothing.
//
// A stream is two 64-bit states and then 32-bit words, all lowest byte first. The states take
// turns, so that the processor can work on two errors at once.
import ./error_code { Code, Token, escape, extra_bits, lowest, slot_bits, slot_count }

// A state is never below this between errors. Both start at it, and must end at it when read back.
const floor: u64 = 1 << 32

// The reader gets the errors in the opposite order to the writer, so write the last one first.
// `words` has room to spare after the first `count`.
pub type Writer { state: u64 = floor, other: u64 = floor, words: List<u32> = [], count: Size = 0 }

pub fn Writer.new() -> Writer { Writer {} }

// A code, with what it takes to write its tokens that have no extra bits without dividing.
pub type Pen { code: Code, strokes: [Stroke; 16], small_count: u32 where it <= 16 }

// A state divided by the share is `(state + nudge).mul_high(inverse) >> shift`, if the sum fits.
data Stroke {
  inverse: u64 = 0,
  full: u64 = 0,  // A state from this on has to give up a word first.
  other_slots: u32 = 0,
  start: u32 = 0,
  nudge: u32 = 0,
  shift: u32 = 0,
}

pub fn Pen.new(code: Code) -> Pen {
  var pen = Pen { code, strokes: [Stroke {}; 16], small_count: u32(min(code.size, 16)) }
  for token in 0..Int(pen.small_count) {
    pen.strokes[token] = Stroke.of(u64(code.starts[token]), u64(code.shares[token]))
  }

  pen
}

// The inverse is rounded to the nearest. If that's down, the nudge makes up for it.
fn Stroke.of(start: u64, share: u64) -> Stroke {
  shift = share.bit_width() - 1
  (inverse, rest) = ((u64(1) << shift) - 1).div_wide(u64.max_value(), share)
  rounds_up = not share.is_power_of_two() and 2 * (rest + 1) > share
  Stroke {
    inverse: inverse + u64(Int(rounds_up)),
    full: share << (64 - slot_bits),
    other_slots: u32(slot_count - share),
    start: u32(start),
    nudge: u32(Int(not rounds_up)),
    shift: u32(shift),
  }
}

// Writes a run of folded errors that have one code, from its last to its first.
pub fn Writer.put_run(edit self, pen: Pen, numbers: [u32]) {
  var left: Size = numbers.size
  while left > 0 {
    // `Code.fit` gives the error 0 all but one or two slots in a channel that's as predicted, such
    // as a clock. With the share as a constant, such long runs need no stroke and no real division.
    left = match pen.code.shares[0] {
      4095 => @put_zeros(4095, numbers[..left])
      4094 => @put_zeros(4094, numbers[..left])
      else => @put_small(pen, numbers[..left])
    }

    if left == 0 { break }
    left -= 1
    @put(pen.code, error_code.unfold(numbers[left]))
  }
}

// Writes errors for as long as they're 0 and make no word, and returns how many are left.
inline fn Writer.put_zeros(edit self, share: u64, numbers: [u32]) -> Size {
  var state = @state, other = @other, left: Size = numbers.size
  while left > 0 and numbers[left - 1] == 0 and other < share << (64 - slot_bits) {
    (state, other, left) = (other +% other / share *% (slot_count - share), state, left - 1)
  }

  (@state, @other) = (state, other)
  left
}

// Writes errors for as long as they have strokes and there's room, and returns how many are left.
inline fn Writer.put_small(edit self, pen: Pen, numbers: [u32]) -> Size {
  // A nudge would overflow this state. No stroke can lead to it, since the last slot is the
  // escape's.
  if max(@state, @other) == u64.max_value() { return numbers.size }

  edit words = @words[..]
  var state = @state, other = @other, count = @count, left: Size = numbers.size
  while left > 0 and count < words.size {
    number = numbers[left - 1]
    if number >= pen.small_count { break }
    stroke = pen.strokes[Int(number)]

    // Giving up a word shifts the quotient as it does the state, so dividing needn't wait for that.
    is_full = other >= stroke.full
    words[count] = u32.wrap(other)
    count += Int(is_full)
    dropped = 32 * Int(is_full)
    quotient =
      (other +% stroke.nudge).mul_high(stroke.inverse) >> ((Int(stroke.shift) + dropped) & 63)
    next = (other >> dropped) +% stroke.start +% quotient *% stroke.other_slots
    (state, other, left) = (next, state, left - 1)
  }

  (@state, @other, @count) = (state, other, count)
  left
}

// Writes any one error.
pub inline fn Writer.put(edit self, code: Code, error: i32) {
  if @words.size < @count + 3 { @words.grow_by(1024, 0) }
  number = error_code.fold(error)
  token = code.sent_as(error_code.token_of(number))
  (@state, @other) = (@other, @state)
  if token >= 16 { @push_extra(u64(number - lowest(token)), extra_bits(token)) }
  @push(u64(code.starts[token]), u64(code.shares[token]), slot_bits)
}

// More than 16 bits at a time would shrink the state so far that costs drift from their prices.
inline fn Writer.push_extra(edit self, extra: u64, bits: Int) {
  if bits > 16 { @push(extra >> 16, 1, bits - 16) }
  @push(extra & 0xffff, 1, min(bits, 16))
}

// Adds a symbol that has `share` of 2^bits slots, from `start` on.
inline fn Writer.push(edit self, start: u64, share: u64, bits: Int) {
  if @state >> (64 - bits) >= share {
    @words[@count] = u32.wrap(@state)
    @count += 1
    @state >>= 32
  }

  @state = ((@state / share) << bits) + @state % share + start
}

pub fn Writer.finish(take self) -> List<u8> {
  var stream = List<u8>()
  stream.reserve_exact(16 + 4 * @count)
  stream.put_le64(@state)
  stream.put_le64(@other)
  @words[..@count].reverse()
  stream.put_le32s(@words[..@count], word => word)
  stream
}

// A code, arranged so that the reader can go from a slot to its token. Each bucket of four slots
// has two 16-bit numbers. If all four slots belong to a token with no extra bits, those are its
// share, and its start with its error in the top four bits. Otherwise they're 0 and the first
// slot's token.
pub type Lookup { code: Code, buckets: [u8; slot_count] }
  claim every bucket in 0..slot_count / 4 {
    leads_to(@buckets.load_le32(4 * bucket), @code, 4 * bucket)
  }

inline fn first_token(bucket: u32) -> u32 {
  if bucket & 0xffff == 0 { bucket >> 16 } else { error_code.fold(i32.wrap(bucket) >> 28) }
}

// Whether a search from the bucket's token finds the slot's.
spec fn leads_to(bucket: u32, code: Code, slot: Int) -> Bool {
  first_token(bucket) <= escape and is_on_the_way(Int(first_token(bucket)), code, slot)
}

spec fn is_on_the_way(token: Int, code: Code, slot: Int) -> Bool {
  0 <= token <= escape
    and code.starts[token] <= slot
    and (token < code.size or token == escape or code.size == 0)
}

pub fn Lookup.new(code: Code) -> Lookup {
  claim never panics

  var buckets = [u8(0); slot_count]
  for token, start in code.starts {
    invariant every bucket in 0..slot_count / 4 {
      leads_to(buckets.load_le32(4 * bucket), code, 4 * bucket)
    }

    end = start + code.shares[token]
    whole_end = if token < 16 { Int(end) - 3 } else { 0 }
    whole = u32(code.shares[token])
      | (u32(start) << 16)
      | (u32.wrap(error_code.unfold(u32(token))) <<% 28)
    for at in (Int(start) + 3) / 4..(Int(end) + 3) / 4 {
      entry = if 4 * at < whole_end { whole } else { u32(token) << 16 }
      proof bucket_has_its_token(u32(token), u32(start), u32(code.shares[token]))
      set_bucket(edit buckets, at, entry)
    }
  }

  Lookup { code, buckets }
}

inline fn set_bucket(edit buckets: [u8; slot_count], at: Int, entry: u32) {
  require 0 <= at < slot_count / 4
  claim every bucket in 0..slot_count / 4 {
    buckets.load_le32(4 * bucket)
      == if bucket == at { entry } else { (old buckets).load_le32(4 * bucket) }
  }

  buckets.store_le32(4 * at, entry)
}

proof fn bucket_has_its_token(token: u32, start: u32, share: u32) {
  require token <= escape, start < slot_count, 0 < share <= slot_count
  claim first_token(token << 16) == token by bits
  claim if token < 16 {
    first_token(share | (start << 16) | (u32.wrap(error_code.unfold(token)) <<% 28)) == token
  } by bits
}

inline fn Lookup.token_at(self, slot: u64) -> Token {
  require slot < slot_count
  claim never panics
  claim terminates
  claim @code.starts[result] <= slot < @code.starts[result] + @code.shares[result]

  var token = u8(first_token(@buckets.load_le32(Int(slot & (slot_count - 4)))))
  while u64(@code.starts[token] + @code.shares[token]) <= slot {
    invariant is_on_the_way(token, @code, Int(slot))
    decreases escape - token

    token = @code.sent_as(token + 1)
  }

  token
}

pub data CutShort {}
pub type Reader { state: u64, other: u64, words: [u8] }

pub fn Reader.new(stream: [u8]) -> Reader {
  if stream.size < 16 { fail CutShort {} }
  Reader { state: stream.load_le64(0), other: stream.load_le64(8), words: stream[16..] }
}

// A code with this many slots for the error 0 is for a channel that's nearly always as predicted.
const steady_share = 4064

// Starts to fetch the buckets, for a run that will be read soon.
pub inline fn Lookup.prefetch(self) {
  if @code.shares[0] >= steady_share { return }
  for at in 0..slot_count by 64 { @buckets.prefetch(at) }
}

// Reads a run of errors that have one code, into zeros.
pub fn Reader.read(edit self, lookup: Lookup, edit errors: [i32]) {
  claim never panics
  claim terminates

  share = lookup.code.shares[0]
  var at: Size = 0
  while at < errors.size {
    at += if share >= steady_share {
      @skip_zeros(u64(share), errors.size - at)
    } else {
      @read_small(lookup.buckets, edit errors[at..])
    }

    if at == errors.size { break }
    errors[at] = @next(lookup)
    at += 1
  }
}

// Reads errors for as long as they're 0 and need no new word, and returns how many there were.
inline fn Reader.skip_zeros(edit self, share: u64, limit: Size) -> Size {
  var state = @state, other = @other, count: Size = 0
  while count < limit {
    next = state -% (slot_count -% share) *% (state >> slot_bits)
    if state % slot_count >= share or next < floor { break }
    (state, other, count) = (other, next, count + 1)
  }

  (@state, @other) = (state, other)
  count
}

// Reads errors for as long as a bucket gives them, and returns how many there were.
inline fn Reader.read_small(edit self, buckets: [u8; slot_count], edit errors: [i32]) -> Size {
  words = @words
  var state = @state, other = @other, count: Size = 0, used: Size = 0
  while count < errors.size and used + 4 <= words.size {
    at = Int(state & (slot_count - 4))
    share = u64(buckets.load_le16(at))
    if share == 0 { break }
    rest = i16.wrap(buckets.load_le16(at + 2))
    errors[count] = i32(rest) >> slot_bits
    next = share *% (state >> slot_bits) +% ((state -% u64.wrap(rest)) % slot_count)

    // A new word is needed too unpredictably for a branch.
    refilled = (next <<% 32) | u64(words.load_le32(used))
    is_low = next < floor
    used += 4 * Int(is_low)
    (state, other, count) = (other, if is_low { refilled } else { next }, count + 1)
  }

  (@state, @other, @words) = (state, other, words[used..])
  count
}

// Reads any one error.
pub inline fn Reader.next(edit self, lookup: Lookup) -> i32 {
  slot = @state % slot_count
  token = lookup.token_at(slot)
  offset = slot - u64(lookup.code.starts[token])
  @state = u64(lookup.code.shares[token]) * (@state >> slot_bits) + offset
  @refill()

  var number = u32(token)
  if token >= 16 {
    bits = extra_bits(token)
    number = lowest(token) + @pull(min(bits, 16))
    if bits > 16 { number += @pull(bits - 16) << 16 }
  }

  (@state, @other) = (@other, @state)
  error_code.unfold(number)
}

inline fn Reader.pull(edit self, bits: Int) -> u32 {
  value = u32(@state & ((u64(1) << bits) - 1))
  @state >>= bits
  @refill()
  value
}

inline fn Reader.refill(edit self) {
  if @state >= floor { return }
  word = @words.le32(0) else fail CutShort {}
  @state = (@state << 32) | u64(word)
  @words = @words[4..]
}

// Whether every error that was written has been read, and no more.
pub fn Reader.is_finished(self) -> Bool {
  @state == floor and @other == floor and @words.is_empty()
}
