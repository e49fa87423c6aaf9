// Weighted least squares that uses only the few columns that are worth having.
import math

// target - target_mean is about the sum of coefficient * (value - mean) over the chosen columns.
pub data Fit { target_mean: F64, target_spread: F64, chosen: List<Chosen> }
pub data Chosen { column: Int, coefficient: F64, mean: F64, spread: F64 }

// A column has to save this many bits, which is about what it takes in the file.
const column_bits = 32.0

// Errors are whole numbers, so there's little to gain once their variance is below this.
const least_variance = 0.05

// Adds the column that explains the most of what's left of the target, up to `limit` times.
pub fn fit(columns: [[F64]], target: [F64], weights: [F64], limit: Size) -> Fit {
  total = math.sum(weights)
  if total == 0.0 {
    return Fit { target_mean: 0.0, target_spread: 0.0, chosen: [] }
  }

  all = columns + [target]
  last = columns.size
  means = all.map(values => math.dot(values, weights) / total)
  var products = centered_products(all, means, weights), picks = List<Int>()
  squares = List.filled_by(all.size, i => products[i][i])
  while picks.size < limit {
    // A column that's constant, or that the others all but determine, would only add rounding
    // noise.
    usable = List.filled_by(last, i => i).filter(i => {
      not picks.has(i) and products[i][i] > 1e-9 * (squares[i] + total)
    })

    best = usable.max_by(i => explained(products, i)) else break
    left = max(products[last][last], 0.0)
    floor = least_variance * total
    ratio = (left + floor) / (max(left - explained(products, best), 0.0) + floor)
    if total / 2.0 * ratio.log2() < column_bits { break }
    eliminate(edit products, best)
    picks.push(best)
  }

  chosen = picks.map(i => Chosen {
    column: i,
    coefficient: products[i][last],
    mean: means[i],
    spread: (squares[i] / total).sqrt(),
  })

  Fit { target_mean: means[last], target_spread: (squares[last] / total).sqrt(), chosen }
}

// The weighted dot product of each pair of columns, after their means are taken away.
fn centered_products(columns: [[F64]], means: [F64], weights: [F64]) -> List<List<F64>> {
  roots = weights.map(weight => weight.sqrt())
  scaled = List.filled_by(columns.size, i => centered(columns[i], means[i], roots))
  var products = List.filled(columns.size, List.filled(columns.size, 0.0))
  for i in 0..columns.size {
    for j in 0..=i {
      products[i][j] = math.dot(scaled[i], scaled[j])
      products[j][i] = products[i][j]
    }
  }

  products
}

simd fn centered(values: [F64], mean: F64, scales: [F64]) -> List<F64> {
  require scales.size == values.size

  List.filled_by(values.size, row => (values[row] - mean) * scales[row])
}

// How much adding this column would lower the sum of squared errors.
fn explained(products: [List<F64>], column: Int) -> F64 {
  products[column][products.size - 1].powi(2) / products[column][column]
}

// One step of Gauss-Jordan elimination. Afterward, the row of each column that's been eliminated
// ends with its coefficient, and the other rows describe what those columns leave unexplained.
fn eliminate(edit products: List<List<F64>>, pivot: Int) {
  unit_row = products[pivot].map(product => product / products[pivot][pivot])
  for edit row in products {
    factor = row[pivot]
    for j, unit in unit_row { row[j] -= factor * unit }
  }

  products[pivot] = unit_row
}
