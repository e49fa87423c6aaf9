// Counts the tokens that a formula's errors would have, over some spans of rows.
import masks
import ./error_code { TokenCounts, escape }
import ./grid { Grid, Stencil, batch_rows }
import ./predictor { Formula }
import ./pricing { vector_token }
import ./span { Span }

// Tokens are gathered until there are this many, and then counted in vectors.
const buffer_size = 4096

// A dropout has this in place of a token.
const no_token: u8 = 64

pub simd fn count_tokens(grid: Grid, formula: Formula, channel: Int, spans: [Span]) -> TokenCounts {
  require 0 <= channel < 32

  stencil = grid.stencil(formula, channel)
  var counts = [0; escape + 1], tokens = [u8(0); buffer_size + 128], size: Size = 0
  for span in spans {
    for start in span.start..span.end by batch_rows {
      find_tokens(grid, stencil, channel, start, edit tokens[size..size + batch_rows])
      size += min(span.end - start, batch_rows)
      if size >= buffer_size {
        add_counts(edit tokens, size, edit counts)
        size = 0
      }
    }
  }

  add_counts(edit tokens, size, edit counts)
  counts
}

inline fn find_tokens(grid: Grid, stencil: Stencil, channel: Int, start: Size, edit tokens: [u8]) {
  (errors, dropouts) = (grid.errors(stencil, start), grid.batch_at(grid.dropouts_at() + start))
  var wide = [i32(0); batch_rows]
  for k in 0..batch_rows {
    wide[k] = if dropouts[k] & (i32(1) <<% channel) == 0 {
      vector_token(errors[k])
    } else {
      no_token
    }
  }

  for k in 0..batch_rows { tokens[k] = u8.wrap(wide[k]) }
}

// The low tokens are the common ones, so each gets a pass of its own until few others are left.
simd fn add_counts(edit tokens: [u8], size: Size, edit counts: TokenCounts) {
  tokens[size..size.round_up(64)].fill(no_token)
  padded = tokens[..size.round_up(64)]
  var left = padded.size - count_of(padded, no_token), next: u8 = 0
  while next <= escape and left > padded.size / 128 {
    count = count_of(padded, next)
    counts[next] += count
    (left, next) = (left - count, next + 1)
  }

  for at in 0..padded.size / 64 {
    chunk = padded.chunk(at, 64)
    var rare = masks.bitmask_x64(k => chunk[k] -% next < no_token -% next)
    while rare != 0 {
      counts[chunk[masks.first_set_bit(rare)]] += 1
      rare = masks.clear_first_set_bit(rare)
    }
  }
}

// There are under 256 chunks of 64 tokens, so no lane's count wraps.
inline fn count_of(tokens: [u8], token: u8) -> Int {
  var counts = [u8(0); 64], total: u16 = 0
  for at in 0..tokens.size / 64 {
    for k in 0..64 {
      counts[k] = if tokens[64 * at + k] == token { counts[k] +% 1 } else { counts[k] }
    }
  }

  for k in 0..64 { total = total +% counts[k] }
  total
}
