import random
import ./logs
import ./plain
import ./predictor { Predictor }
import ./sheet { Sheet }

fn unpacked(file: [u8]) -> List<u8> {
  var log = List<u8>()
  unpack(file, text => log.extend(text))
  log
}

test "a drive comes back exactly, from a tenth of its size" {
  log = logs.drive(3000, each(1, 2))
  file = pack(log)
  expect unpacked(file) == log
  expect 10 * file.size < log.size
}

test "any bytes come back" (log: List<u8>) { expect unpacked(pack(log)) == log }

test "wild readings come back" (seed: Int, rows: u8) {
  var rng = random.new(seed)
  log = logs.wild(edit rng, Int(rows) % 50)
  expect unpacked(pack(log)) == log
}

test "odd logs come back" {
  log = each(
    "",
    "\n",
    "speed,rpm\n",
    ",,,\n,,,\n",
    "speed,rpm\r\n1.5,NaN\r\n-0.0,600\n2.5,60",
    "0\n2147483647\n-2147483648\n999999999999999999\n-999999999999999999\n",
    "2027-01-09T10:00:00Z,\"a,b\",7\n2027-01-09T10:00:01Z,\"a,b\",8\n",
  )

  expect unpacked(pack(log)) == log.bytes
}

test "the check that ends packing notices a different, shorter or longer log" {
  file = pack("1,2\n")
  expect unpacks_to(file, "1,2\n")
  expect not unpacks_to(file, each("1,3\n", "1,2", "1,2\n\n", ""))
  expect not unpacks_to(file[1..], "1,2\n")
}

test "a long log's sample is whole lines from all through it" {
  log = List.filled_by(100, n => "{100 + n}\n").join("")
  expect sample_of(log, 4, 13) == "101\n102\n126\n127\n151\n152\n176\n177\n".bytes
  expect sample_of("x".repeat(100), 4, 13).is_empty()
}

// The textbook Viterbi algorithm, which tries every pair of predictors at every row.
fn least_price(sheet: Sheet, predictors: [Predictor]) -> Int {
  var totals = predictors.map(_ => 13 * 1024)
  for row in 0..sheet.rows {
    totals = List.filled_by(predictors.size, to => {
      arrivals = List.filled_by(
        predictors.size,
        from => totals[from] + if from == to { 0 } else { 13 * 1024 },
      )
      (arrivals.min() else panic("there's a predictor"))
        + plain.row_price(sheet, predictors[to], row)
    })
  }

  totals.min() else panic("there's a predictor")
}

test "the switches in a file are the cheapest for the predictors in it, and use them all" {
  log = logs.drive(5000, each(1, 2))
  packed = file_format.decode(pack(log))
  sheet = packed.layout.parse(log)
  var price = 0, used = Set<u8>()
  for stretch in packed.blocks[0].stretches {
    used.add(stretch.predictor)
    price += 13 * 1024
    for row in stretch.start..stretch.end {
      price += plain.row_price(sheet, packed.predictors[stretch.predictor], row)
    }
  }

  expect price == least_price(sheet, packed.predictors)
  expect used.size == packed.predictors.size and used.size > 2
}

// These sizes and checksums are from the first release, before any tuning.
test "a log packs to the same bytes as it always has" {
  var rng = random.new(1)
  files = [logs.drive(700, 3), logs.drive(6000, 4), logs.wild(edit rng, 900)].map(log => pack(log))
  expect files.map(file => (file.size, file.load_le32(file.size - 4)))
    == [(1756, 4_085_957_434), (9092, 4_291_705_338), (8935, 4_093_172_155)]
}
