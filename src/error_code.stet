// A code for prediction errors, and the price that it puts on each.
//
// The errors 0, -1, 1, -2, 2… are folded into the numbers 0, 1, 2, 3, 4… Each number below 16 has a
// token of its own. From there to 2^24, a token stands for half an octave, and extra bits say where
// in it the number is. A code gives its first few tokens a share of 4096 slots each, and the rest
// of the slots to an escape token, whose extra bits are the whole number. So it can code any error.
import ./switches { price_per_bit }

pub const slot_bits = 12
pub const slot_count = 1 << slot_bits
pub const escape = 56

pub type Token = u8 where it <= escape
pub type Share = u16 where it <= slot_count

// How often each token came up.
pub type TokenCounts = [Int; escape + 1]

pub type Code {
  pub readonly size: Token,  // Tokens from this one on are sent by the escape.
  pub readonly shares: [Share; escape + 1],
  pub readonly starts: [Share; escape + 1],  // Each token's first slot.
}
  // The tokens that are sent share out all the slots, in order, and the others have none.
  claim @starts[0] == 0 and @starts[escape] + @shares[escape] == slot_count and @shares[escape] > 0
  claim if @size == 0 { @starts[escape] == 0 }
  claim every token in 0..escape {
    if token < @size {
      @starts[token] + @shares[token]
        == @starts[if token + 1 < @size { token + 1 } else { escape }]
        < slot_count
    } else {
      @starts[token] == 0 and @shares[token] == 0
    }
  }

pub inline fn fold(error: i32) -> u32 {
  claim unfold(result) == error by bits

  (u32.wrap(error) <<% 1) ^ u32.wrap(error >> 31)
}

pub inline fn unfold(number: u32) -> i32 { i32.wrap((number >> 1) ^ (u32(0) -% (number & 1))) }

pub inline fn token_of(number: u32) -> Token {
  // The token and its extra bits are enough to get the number back.
  claim lowest(result) <= number and Int(number - lowest(result)) < 1 << extra_bits(result) by bits

  if number < 16 { return u8(number) }
  if number >= 1 << 24 { return escape }
  extra = number.bit_width() - 2
  u8(2 * extra + 8 + Int(number >> extra))
}

pub inline fn extra_bits(token: Token) -> Int {
  claim 0 <= result <= 32

  if token < 16 { 0 } else if token == escape { 32 } else { Int(token) / 2 - 5 }
}

// The number that a token stands for when its extra bits are zero.
pub inline fn lowest(token: Token) -> u32 {
  if token < 16 { return u32(token) }
  if token == escape { 0 } else { (2 + u32(token & 1)) << extra_bits(token) }
}

// Makes a code from the shares of its first tokens. Returns none if one is empty, or if they leave
// nothing for the escape.
pub fn Code.of(first_shares: [Share]) -> Code? {
  claim (result is not none)
    == (first_shares.size <= escape and not first_shares.has(0) and first_shares.sum() < slot_count)

  if first_shares.size > escape { return none }
  var shares = [Share(0); escape + 1], starts = [Share(0); escape + 1], used: Share = 0
  for token, share in first_shares {
    invariant used == first_shares[..token].sum() and not first_shares[..token].has(0)
    invariant used < slot_count and starts[0] == 0 and (token > 0 or used == 0)
    invariant every done in 0..escape {
      if done < token {
        starts[done] + shares[done]
          == (if done + 1 < token { starts[done + 1] } else { used })
          <= used
      } else {
        starts[done] == 0 and shares[done] == 0
      }
    }

    if share == 0 or share >= slot_count - used { return none }
    (shares[token], starts[token]) = (share, used)
    used += share
  }

  (shares[escape], starts[escape]) = (slot_count - used, used)
  Code { size: u8(first_shares.size), shares, starts }
}

// Makes the code that suits these counts.
pub fn Code.fit(counts: TokenCounts) -> Code {
  size = best_size(counts)
  total = max(counts.sum(), 1)
  var shares = (counts[..size] + [counts[size..].sum()]).map(
    count => max((count * slot_count + total / 2) / total, 1)
  )

  // Rounding leaves a few slots over or under, which matter least to the largest share.
  largest = shares.find_max_by(share => share) else panic("the escape has a share")
  shares[largest] += slot_count - shares.sum()
  Code.of(shares[..size].map(share => Share(u16(share)))) else panic("the shares fill the slots")
}

// Each token that a code lists takes a byte of the file, and a slot from the others, which costs
// every error about 1/2840 of a bit. A rare token doesn't save that much.
fn best_size(counts: TokenCounts) -> Token {
  bits_per_token = 8 + counts.sum() / 2840
  var best: Token = 0, saved = 0, most_saved = 0
  for token in 0..escape {
    saved += counts[token] * (extra_bits(escape) - extra_bits(u8(token))) - bits_per_token
    if saved > most_saved { (best, most_saved) = (u8(token + 1), saved) }
  }

  best
}

// The token that this code sends in place of the given one.
pub inline fn Code.sent_as(self, token: Token) -> Token {
  if token < @size { token } else { escape }
}

// What it costs to send a token that has this many slots. One with none is never sent.
const share_prices: [SharePrice; slot_count + 1] = all_share_prices()

type SharePrice = u16 where it <= slot_bits * price_per_bit

fn all_share_prices() -> [SharePrice; slot_count + 1] {
  var prices = [SharePrice(0); slot_count + 1]
  for share in 1..=slot_count {
    bits = F64(slot_bits) - F64(share).log2()
    prices[share] = u16((bits * F64(price_per_bit)).round().to_int() else panic("it's finite"))
  }

  prices
}

// What it costs to send an error that has this token, with its extra bits.
pub fn Code.price(self, token: Token) -> u16 {
  sent = @sent_as(token)
  share_prices[@shares[sent]] + u16(extra_bits(sent) * price_per_bit)
}

pub spec fn Code.error_price(self, error: i32) -> u16 { @price(token_of(fold(error))) }
