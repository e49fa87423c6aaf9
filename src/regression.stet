// Weighted least squares that uses only the few columns that are worth having.
import math
import ./gram

// target - target_mean is about the sum of coefficient * (value - mean) over the chosen columns.
pub data Fit { target_mean: F64, target_spread: F64, chosen: List<Chosen> }
pub data Chosen { column: Int, coefficient: F64, mean: F64, spread: F64 }

// How much each row counts, and the square root of that.
pub type Weighting { weights: List<F64>, roots: List<F64> }

pub simd fn Weighting.of(take weights: List<F64>) -> Weighting {
  roots = weights.map(weight => weight.sqrt())
  Weighting { weights, roots }
}

// Gives these rows no say.
pub fn Weighting.without(self, rows: [Size]) -> Weighting {
  var rest = copy self
  for row in rows { (rest.weights[row], rest.roots[row]) = (0.0, 0.0) }
  rest
}

// A column has to save this many bits, which is about what it takes in the file.
const column_bits = 32.0

// Errors are whole numbers, so there's little to gain once their variance is below this.
const least_variance = 0.05

// Chooses at most `limit` columns. They're added two at a time, since a gear ties together two
// levels that are useless apart. Then those that save too little are taken out again.
pub fn fit(
  columns: [[F64]],
  target: [F64],
  weighting: Weighting,
  limit: Size,
  edit scratch: gram.Scratch,
) -> Fit {
  Weighting { weights, roots } = weighting
  total = math.sum(weights)
  if total == 0.0 {
    return Fit { target_mean: 0.0, target_spread: 0.0, chosen: [] }
  }

  // A steady target has too little to explain for any column to be worth it.
  target_mean = math.dot(target, weights) / total
  unexplained = sum_of_squares(target, target_mean, roots)
  if bits_saved(unexplained, unexplained, total) < column_bits / 2.0 {
    return Fit { target_mean, target_spread: (unexplained / total).sqrt(), chosen: [] }
  }

  all = columns + [target]
  last = columns.size
  means = all.map(values => math.dot(values, weights) / total)
  var products = gram.centered_products(all, means, roots, edit scratch), picks = List<Int>()
  squares = List.filled_by(all.size, i => products[i][i])

  // A column with less than this left unexplained is constant, or follows from the others.
  noise = squares.map(square => 1e-9 * (square + total))
  while picks.size <= limit {
    usable =
      List.filled_by(last, i => i).filter(i => not picks.has(i) and products[i][i] > noise[i])
    (best, gain) = best_pair(products, usable, noise)
    if best.is_empty() or bits_saved(products[last][last], gain, total) < column_bits { break }
    for column in best { sweep(edit products, column) }
    picks.extend(best)
  }

  while picks.find_min_by(i => explained(products, i)) is some(weakest) {
    loss = explained(products, picks[weakest])
    is_worthwhile = bits_saved(products[last][last] + loss, loss, total) >= column_bits
    if is_worthwhile and picks.size <= limit { break }
    sweep(edit products, picks.remove(weakest))
  }

  chosen = picks.map(i => Chosen {
    column: i,
    coefficient: products[i][last],
    mean: means[i],
    spread: (squares[i] / total).sqrt(),
  })

  Fit { target_mean: means[last], target_spread: (squares[last] / total).sqrt(), chosen }
}

simd fn sum_of_squares(values: [F64], mean: F64, scales: [F64]) -> F64 {
  require scales.size == values.size

  centered = List.filled_by(values.size, row => (values[row] - mean) * scales[row])
  math.dot(centered, centered)
}

// What it saves on `rows` errors to lower the sum of their squares from `before` by `gain`.
fn bits_saved(before: F64, gain: F64, rows: F64) -> F64 {
  floor = least_variance * rows
  rows / 2.0 * ((max(before, 0.0) + floor) / (max(before - gain, 0.0) + floor)).log2()
}

// How much lower the sum of squared errors is with this column than without it.
fn explained(products: [List<F64>], column: Int) -> F64 {
  products[column][products.size - 1].powi(2) / products[column][column]
}

// Returns the one or two columns that explain the most, and how much that is.
fn best_pair(products: [List<F64>], usable: [Int], noise: [F64]) -> (List<Int>, F64) {
  last = products.size - 1
  var best: (Int?, Int?) = (none, none), most = 0.0
  for at, first in usable {
    alone = explained(products, first)
    if alone > most { (best, most) = ((first, none), alone) }
    for second in usable[at + 1..] {
      overlap = products[first][second] / products[first][first]
      square = products[second][second] - overlap * products[first][second]
      if square <= noise[second] { continue }
      together = alone + (products[second][last] - overlap * products[first][last]).powi(2) / square
      if together > most { (best, most) = ((first, second), together) }
    }
  }

  ([best.0, best.1].filter_map(column => column), most)
}

// The sweep operator puts a column into the fit, or takes it out again. The row of a column that's
// in ends with its coefficient, and the other rows describe what the fit leaves unexplained.
fn sweep(edit products: List<List<F64>>, pivot: Int) {
  divisor = products[pivot][pivot]
  products[pivot][pivot] = 1.0
  unit_row = products[pivot].map(product => product / divisor)
  for edit row in products {
    factor = replace(edit row[pivot], 0.0)
    for j, unit in unit_row { row[j] -= factor * unit }
  }

  products[pivot] = unit_row
}
