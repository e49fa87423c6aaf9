// Divides by a fixed number where that leaves no remainder, with a multiplication, which vectors
// have.

// The divisor is an odd number times 2^twos. `inverse` times that odd number is 1, modulo 2^64.
pub type Divisor { inverse: u64, twos: Int where 0 <= it < 64, largest_quotient: u64 }

pub fn Divisor.of(divisor: Int) -> Divisor {
  require divisor > 0

  twos = u64(divisor).trailing_zeros()
  odd = u64(divisor) >> twos

  // An odd number is its own inverse in the lowest three bits, and each step doubles the count.
  var inverse = odd
  for _ in 0..5 { inverse = inverse *% (2 -% odd *% inverse) }
  Divisor { inverse, twos, largest_quotient: u64.max_value() / u64(divisor) }
}

// Returns the quotient and true if the number is a multiple, and otherwise anything and false.
pub inline fn Divisor.divide(self, number: u64) -> (u64, Bool) {
  quotient = (number *% @inverse).rotate_right(@twos)
  (quotient, quotient <= @largest_quotient)
}

// The same, for a divisor that's below 2^32 too.
pub inline fn Divisor.divide_u32(self, number: u32) -> (u32, Bool) {
  quotient = (number *% u32.wrap(@inverse)).rotate_right(@twos & 31)
  (quotient, quotient <= u32(@largest_quotient >> 32))
}
