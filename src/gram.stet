// Finds the dot product of every pair of some columns, to the same last bit as `math.dot`.
//
// That adds item i to running sum i % 32, for as long as 32 items are left. Here, eight of those
// sums are found at a time, for sixteen pairs at once. `math.sum` then adds them up with the last
// items, in the order that `math.dot` would.
import math

const sum_count = 32
const lane_count = 8
const part_count = sum_count / lane_count
const block_size = 4

type Vector = [F64; lane_count]
type Sums = [Vector; part_count]

// Returns the products of the columns, after each has had its mean taken away and been multiplied
// by `scales`.
pub fn centered_products(columns: [[F64]], means: [F64], scales: [F64]) -> List<List<F64>> {
  sums = running_sums(columns, means, scales)
  done = scales.size.round_down(sum_count)
  left = scales.size - done
  ends = List.filled_by(columns.size, i => {
    List.filled_by(left, row => (columns[i][done + row] - means[i]) * scales[done + row])
  })

  var products = List.filled(columns.size, List.filled(columns.size, 0.0))
  var items = [0.0; 2 * sum_count]
  for i in 0..columns.size {
    for j in 0..=i {
      for part, vector in sums[pair_at(i, j)] { items.chunk(part, lane_count).copy_from(vector) }
      for row, value in ends[i] { items[sum_count + row] = value * ends[j][row] }
      products[i][j] = math.sum(items[(if done == 0 { sum_count } else { 0 })..sum_count + left])
      products[j][i] = products[i][j]
    }
  }

  products
}

inline fn pair_at(i: Int, j: Int) -> Int { i * (i + 1) / 2 + j }

fn running_sums(columns: [[F64]], means: [F64], scales: [F64]) -> List<Sums> {
  blocks = columns.size.ceil_div(block_size)
  steps = scales.size / sum_count
  var sums = List.filled(pair_at(blocks * block_size, 0), [[0.0; lane_count]; part_count])
  if steps == 0 { return sums }

  // For each block of columns, and then each step, a vector from each column.
  var scaled = List.filled(blocks * steps, [[0.0; lane_count]; block_size])
  for part in 0..part_count {
    for i, column in columns {
      center(
        column,
        means[i],
        scales,
        part,
        i % block_size,
        edit scaled.chunk(i / block_size, steps),
      )
    }

    for i in 0..blocks {
      for j in 0..=i {
        multiply(scaled.chunk(i, steps), scaled.chunk(j, steps), i, j, part, edit sums)
      }
    }
  }

  sums
}

type Block = [Vector; block_size]
type Part = Int where 0 <= it < part_count

simd fn center(
  values: [F64],
  mean: F64,
  scales: [F64],
  part: Part,
  place: Int,
  edit blocks: [Block],
) {
  require values.size >= blocks.size * sum_count,
    scales.size == values.size,
    0 <= place < block_size

  for step, edit block in blocks {
    var vector = [0.0; lane_count]
    at = step * sum_count + part * lane_count
    for k in 0..lane_count { vector[k] = (values[at + k] - mean) * scales[at + k] }
    block[place] = vector
  }
}

// Multiplies the columns of the block `i` by those of the block `j`, which is no later.
simd fn multiply(a: [Block], b: [Block], i: Size, j: Size, part: Part, edit sums: [Sums]) {
  require a.size == b.size

  if i == j {
    multiply_blocks(a, a, i, i, part, edit sums, is_square: false)
  } else {
    multiply_blocks(a, b, i, j, part, edit sums, is_square: true)
  }
}

inline fn multiply_blocks(
  a: [Block],
  b: [Block],
  i: Size,
  j: Size,
  part: Part,
  edit sums: [Sums],
  is_square: Bool,
) {
  require a.size == b.size

  var totals = [[0.0; lane_count]; block_size * block_size]
  for step in 0..a.size {
    (left, right) = (a[step], b[step])
    for x in 0..block_size {
      for y in 0..block_size {
        if is_square or y <= x {
          for k in 0..lane_count { totals[x * block_size + y][k] += left[x][k] * right[y][k] }
        }
      }
    }
  }

  for x in 0..block_size {
    edit row = sums[pair_at(i * block_size + x, j * block_size)..]
    for y in 0..block_size {
      if is_square or y <= x { row[y][part] = totals[x * block_size + y] }
    }
  }
}
