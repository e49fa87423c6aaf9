import random
import ./logs
import ./plain
import ./predictor { Formula }

fn expect_plain_prices(log: [u8], predictors: [Predictor]) {
  sheet = logs.wild_layout().parse(log)
  prices = Pricer.new(predictors).price_rows(Grid.of(sheet.rows, sheet.columns))
  expect prices.size == sheet.rows
  for row in 0..sheet.rows {
    for id, predictor in predictors {
      expect Int(prices[row][id]) == plain.row_price(sheet, predictor, row)
    }
  }
}

fn expect_plain_wild_prices(seed: Int, rows: Size, keeps_dropouts: Bool) {
  var rng = random.new(seed)
  log = logs.wild(edit rng, rows)
  predictors = List.filled_by(3, _ => logs.wild_predictor(edit rng))
  expect_plain_prices(if keeps_dropouts { log } else { logs.without_dropouts(log) }, predictors)
}

test "prices match the plain version" (seed: Int, drops: Bool) {
  expect_plain_wild_prices(seed, 20, drops)
}

test "prices match the plain version at the edges of a lane and of a band" {
  expect_plain_wild_prices(1, each(0, 1, 31, 32, 33, 255, 256, 257, 512, 513, 700), true)
}

test "prices match the plain version in lanes of several tiles" {
  expect_plain_wild_prices(2, 2100, false)
}

test "both ends of each token have its price, beside a clock, by a code of any size" {
  var log = "0,0,0\n", row = 0
  for token in 1..=escape {
    first = if token == escape { u32(1) << 24 } else { error_code.lowest(u8(token)) }
    for number in [max(first, 2) - 2, first - 1, first, first + 1] {
      log.add("{row * 3 + 3},{error_code.unfold(number)},0\n{row * 3 + 6},0,0\n")
      row += 2
    }
  }

  size = each(0, 9, 16, 30, 31, 32, 56)
  code =
    Code.of(List.filled_by(size, token => error_code.Share(u16(token + 1)))) else panic("they fit")
  model = ChannelModel { formula: Formula { bias: each(0, 7), shift: 1 }, code }
  expect_plain_prices(log, [Predictor { channels: List.filled(3, model) }])
}

test "the vector token is the coder's token, at both ends of each" {
  for token in 1..escape {
    first = error_code.lowest(u8(token))
    expect Int(vector_token(error_code.unfold(first))) == token
    expect Int(vector_token(error_code.unfold(first - 1))) == token - 1
  }

  expect vector_token(error_code.unfold((1 << 24) - 1)) == escape - 1
  expect vector_token(error_code.unfold(each(1 << 24, 1 << 31, u32.max_value()))) == escape
}
