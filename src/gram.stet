// Finds the dot product of every pair of some columns, to the same last bit as `math.dot`.
//
// Sums of floats depend on their order, and a last bit can change a predictor's terms or weights.
// So keeping that order lets this code be tuned without changing any packed file, and lets its
// tests compare exactly. Unpacking doesn't depend on it.
//
// `math.dot` adds item i to running sum i % 32, for as long as 32 items are left. Here, eight of
// those sums are found at a time, for sixteen pairs at once.
import math

const sum_count = 32
const lane_count = 8
const part_count = sum_count / lane_count
const block_size = 4

type Vector = [F64; lane_count]
type Sums = [Vector; part_count]

// Room to work in, which is worth keeping from one call to the next.
pub type Scratch {
  sums: List<Sums> = [],     // For each pair.
  scaled: List<Block> = [],  // For each block of columns, and then each step, a vector from each.
}

pub fn Scratch.new() -> Scratch { Scratch {} }

// Returns the products of the columns, after each has had its mean taken away and been multiplied
// by `scales`.
pub fn centered_products(
  columns: [[F64]],
  means: [F64],
  scales: [F64],
  edit scratch: Scratch,
) -> List<List<F64>> {
  done = scales.size.round_down(sum_count)
  rests = List.filled_by(columns.size, i => {
    List.filled_by(
      scales.size - done,
      row => (columns[i][done + row] - means[i]) * scales[done + row],
    )
  })

  if done == 0 { return rests.map(a => rests.map(b => math.dot(a, b))) }
  scratch.find_sums(columns, means, scales)
  fold_sums(scratch.sums, rests.map(rest => spread_out(rest)))
}

// `math.dot` folds its sums in half again and again. At 16, 8 and 4 sums, each takes one more item
// if that many are left, and the last three come singly. Here a missing item is 0.
fn spread_out(rest: [F64]) -> [F64; sum_count] {
  var spread = [0.0; sum_count], left = rest
  for width in [16, 8, 4] {
    if left.size < width { continue }
    spread[sum_count - 2 * width..][..width].copy_from(left[..width])
    left = left[width..]
  }

  spread[28..][..left.size].copy_from(left)
  spread
}

simd fn fold_sums(sums: [Sums], rests: [[F64; sum_count]]) -> List<List<F64>> {
  var products = List.filled(rests.size, List.filled(rests.size, 0.0))
  for i, a in rests {
    for j, b in rests[..i + 1] {
      own = sums[pair_at(i, j)]
      var eight = [0.0; 8], four = [0.0; 4]
      for k in 0..8 {
        low = own[0][k] + own[2][k] + a[k] * b[k]
        high = own[1][k] + own[3][k] + a[8 + k] * b[8 + k]
        eight[k] = low + high + a[16 + k] * b[16 + k]
      }

      for k in 0..4 { four[k] = eight[k] + eight[4 + k] + a[24 + k] * b[24 + k] }
      one = (four[0] + four[2]) + (four[1] + four[3])
      product = one + a[28] * b[28] + a[29] * b[29] + a[30] * b[30]
      products[i][j] = product
      products[j][i] = product
    }
  }

  products
}

inline fn pair_at(i: Int, j: Int) -> Int { i * (i + 1) / 2 + j }

// A last block that isn't full has old values in its spare columns, whose sums nothing reads.
fn Scratch.find_sums(edit self, columns: [[F64]], means: [F64], scales: [F64]) {
  blocks = columns.size.ceil_div(block_size)
  steps = scales.size / sum_count
  @sums.grow_to(pair_at(blocks * block_size, 0), [[0.0; lane_count]; part_count])
  @scaled.grow_to(blocks * steps, [[0.0; lane_count]; block_size])
  for part in 0..part_count {
    for i, column in columns {
      center(
        column,
        means[i],
        scales,
        part,
        i % block_size,
        edit @scaled.chunk(i / block_size, steps),
      )
    }

    for i in 0..blocks {
      for j in 0..=i {
        multiply(@scaled.chunk(i, steps), @scaled.chunk(j, steps), i, j, part, edit @sums)
      }
    }
  }
}

type Block = [Vector; block_size]
type Part = Int where 0 <= it < part_count

simd fn center(
  values: [F64],
  mean: F64,
  scales: [F64],
  part: Part,
  place: Int,
  edit blocks: [Block],
) {
  require values.size >= blocks.size * sum_count,
    scales.size == values.size,
    0 <= place < block_size

  for step, edit block in blocks {
    var vector = [0.0; lane_count]
    at = step * sum_count + part * lane_count
    for k in 0..lane_count { vector[k] = (values[at + k] - mean) * scales[at + k] }
    block[place] = vector
  }
}

// Multiplies the columns of the block `i` by those of the block `j`, which is no later.
simd fn multiply(a: [Block], b: [Block], i: Size, j: Size, part: Part, edit sums: [Sums]) {
  require a.size == b.size

  if i == j {
    multiply_blocks(a, a, i, i, part, edit sums, is_square: false)
  } else {
    multiply_blocks(a, b, i, j, part, edit sums, is_square: true)
  }
}

inline fn multiply_blocks(
  a: [Block],
  b: [Block],
  i: Size,
  j: Size,
  part: Part,
  edit sums: [Sums],
  is_square: Bool,
) {
  require a.size == b.size

  var totals = [[0.0; lane_count]; block_size * block_size]
  for step in 0..a.size {
    (left, right) = (a[step], b[step])
    for x in 0..block_size {
      for y in 0..block_size {
        if is_square or y <= x {
          for k in 0..lane_count { totals[x * block_size + y][k] += left[x][k] * right[y][k] }
        }
      }
    }
  }

  for x in 0..block_size {
    edit row = sums[pair_at(i * block_size + x, j * block_size)..]
    for y in 0..block_size {
      if is_square or y <= x { row[y][part] = totals[x * block_size + y] }
    }
  }
}
