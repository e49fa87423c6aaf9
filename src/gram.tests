import random

fn expect_plain_products(count: Size, rows: Size, edit scratch: Scratch) {
  var rng = random.new(rows)
  columns = List.filled_by(count, _ => List.filled_by(rows, _ => 1000.0 * rng.normal()))
  means = columns.map(_ => rng.normal())
  scales = List.filled_by(rows, _ => rng.float())
  scaled = List.filled_by(count, i => {
    List.filled_by(rows, row => (columns[i][row] - means[i]) * scales[row])
  })

  expect centered_products(columns.map(column => column[..]), means, scales, edit scratch)
    == scaled.map(a => scaled.map(b => math.dot(a, b)))
}

test "every product is exactly math.dot's, for any number of rows" {
  var scratch = Scratch.new()
  for rows in 0..130 { expect_plain_products(2, rows, edit scratch) }
}

test "every product is exactly math.dot's, for any number of columns" {
  var scratch = Scratch.new()
  rows = each(31, 256, 2047)
  for count in [1, 4, 20, 3, 5, 8, 9] { expect_plain_products(count, rows, edit scratch) }
}
