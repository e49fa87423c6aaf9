import random
import ./logs
import ./plain

fn expect_plain_prices(seed: Int, rows: Size) {
  var rng = random.new(seed)
  sheet = logs.wild_layout().parse(logs.wild(edit rng, rows))
  predictors = List.filled_by(3, _ => logs.wild_predictor(edit rng))
  prices = price_rows(Grid.of(sheet.rows, sheet.columns), predictors)
  expect prices.size == rows
  for row in 0..rows {
    for id, predictor in predictors {
      expect Int(prices[row][id]) == plain.row_price(sheet, predictor, row)
    }
  }
}

test "prices match the plain version" (seed: Int) { expect_plain_prices(seed, 20) }

test "prices match the plain version at the edges of a tile" {
  expect_plain_prices(1, each(0, 1, 255, 256, 257, 700))
}

test "the vector token is the coder's token, at both ends of each" {
  for token in 1..escape {
    first = error_code.lowest(u8(token))
    expect vector_token(first) == token and vector_token(first - 1) == token - 1
  }

  expect vector_token((1 << 24) - 1) == escape - 1
  expect vector_token(each(1 << 24, 1 << 31, u32.max_value())) == escape
}
