import random
import ./file_format
import ./logs
import ./plain

test "decoding undoes encoding, whatever the predictors" (seed: Int, rows: u8, extra: u8) {
  var rng = random.new(seed)
  text = logs.wild(edit rng, Int(rows) % 60)
  predictors = List.filled_by(1 + Int(extra) % 16, _ => logs.wild_predictor(edit rng))
  block = Encoder.new(logs.wild_layout(), predictors).encode(text)
  expect Decoder.new(logs.wild_layout(), predictors).decode(block) == text
}

test "the errors take the bits that they were priced at" {
  var rng = random.new(each(0..4))
  text = logs.wild(edit rng, 400)
  predictors = List.filled_by(5, _ => logs.wild_predictor(edit rng))
  block = Encoder.new(logs.wild_layout(), predictors).encode(text)
  sheet = logs.wild_layout().parse(text)
  var price = 0
  for stretch in block.stretches {
    for row in stretch.start..stretch.end {
      price += plain.row_price(sheet, predictors[stretch.predictor], row)
    }
  }

  // The coder's two states waste from 64 to 128 bits.
  expect block.stretches.size > 1
  expect 64 <= 8 * block.errors.size - price / 1024 <= 128
}

test "errors that are missing or left over are refused" {
  var rng = random.new(1)
  predictors = [logs.wild_predictor(edit rng)]
  block = Encoder.new(logs.wild_layout(), predictors).encode(logs.wild(edit rng, 9))
  decoder = Decoder.new(logs.wild_layout(), predictors)
  expect decoder.decode(Block {
    ..block,
    errors: block.errors + [0, 0, 0, 0],
  }) fails ErrorsLeftOver {}

  expect decoder.decode(Block { ..block, errors: copy block.errors[..20] }) fails ans.CutShort {}
}

test "decoding undoes encoding, in any layout" (seed: Int, rows: u8) {
  var rng = random.new(seed)
  (layout, text) = logs.varied(edit rng, Int(rows) % 60)
  predictors = [Predictor { channels: copy logs.rising_by(0).channels[..layout.notations.size] }]
  file = plain.file_of(plain.archive_of(text, layout, predictors))
  expect file_format.decode(file).layout == layout
    and plain.log_of(file_format.decode(file)) == text
}
