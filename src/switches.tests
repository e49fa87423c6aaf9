// Builds the rows from each predictor's prices in bits.
fn in_bits(rows: [[Int; 3]]) -> List<RowPrices> {
  rows.map(row => {
    var prices: RowPrices = [0; max_predictors]
    for id, bits in row { prices[id] = i32(bits * price_per_bit) }
    prices
  })
}

fn price_of(prices: [RowPrices], path: [PredictorId]) -> Int {
  path.chunks_by(id => id).size * stretch_price
    + List.filled_by(path.size, row => Int(prices[row][path[row]])).sum()
}

test "a detour is taken only if it saves more than its two switches" {
  expect cheapest_path(in_bits([[0, 99, 99], [25, 0, 99], [0, 99, 99]]), 3) == [0, 0, 0]
  expect cheapest_path(in_bits([[0, 99, 99], [27, 0, 99], [0, 99, 99]]), 3) == [0, 1, 0]
}

test "a predictor that's never the cheapest for a row can be the cheapest for the log" {
  expect cheapest_path(in_bits([[0, 9, 1], [9, 0, 1], [0, 9, 1]]), 3) == [2, 2, 2]
}

test "no rows, ties and the highest prices" {
  expect cheapest_path([], 3) == []
  expect cheapest_path(in_bits([[5, 5, 5], [5, 5, 5]]), 3) == [0, 0]
  expect cheapest_path(List.filled(3, [Price(1 << 30); max_predictors]), 2) == [0, 0, 0]
}

type Bits = Int where 0 <= it <= 40

test "trying every path finds none that's cheaper" (rows: [[Bits; 3]; 6]) {
  prices = in_bits(rows.map(row => [Int(row[0]), Int(row[1]), Int(row[2])]))
  paths =
    List.filled_by(3.pow(6), n => List.filled_by(6, row => PredictorId(u8(n / 3.pow(row) % 3))))
  expect price_of(prices, cheapest_path(prices, 3))
    == paths.map(path => price_of(prices, path)).min()
}
