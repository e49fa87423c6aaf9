import random

fn fitted(columns: [[F64]], target: [F64], weights: [F64], limit: Size) -> Fit {
  var scratch = gram.Scratch.new()
  fit(columns, target, Weighting.of(copy weights), limit, edit scratch)
}

test "it finds the columns that matter, and passes over noise, constants and copies" {
  var rng = random.new(1)
  [a, b, noise] =
    List.filled_by(3, _ => List.filled_by(500, _ => 100.0 * rng.normal())) else panic("three")
  target = List.filled_by(500, i => 7.0 + 3.0 * a[i] - 0.5 * b[i] + rng.normal())
  result = fitted([List.filled(500, 9.0), noise, b, a, a], target, List.filled(500, 1.0), 6)
  expect result.chosen.map(chosen => (chosen.column, chosen.coefficient.to_fixed(2))).sorted()
    == [(2, "-0.50"), (3, "3.00")]
}

test "a row with no weight has no say" {
  values = List.filled_by(100, i => F64(i))
  target = values.map(value => if value == 50.0 { 1e9 } else { 2.0 * value })
  weights = values.map(value => if value == 50.0 { 0.0 } else { 1.0 })
  expect fitted([values], target, weights, 1).chosen[0].coefficient.to_fixed(6) == "2.000000"
  expect fitted([values], target, List.filled(100, 0.0), 1).chosen.is_empty()
  expect fitted([values], target, weights, 0).chosen.is_empty()
}

test "it finds two columns that only help together" {
  var rng = random.new(1)
  level = List.filled_by(500, _ => 1000.0 * rng.normal())
  target = List.filled_by(500, _ => rng.normal())
  noisy_level = List.filled_by(500, i => level[i] - target[i])
  hint = target.map(value => value + rng.normal())
  result = fitted([hint, level, noisy_level], target, List.filled(500, 1.0), 2)
  expect result.chosen.map(chosen => (chosen.column, chosen.coefficient.to_fixed(3)))
    == [(1, "1.000"), (2, "-1.000")]
}
