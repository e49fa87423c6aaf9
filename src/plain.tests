// Slow and obvious versions of the tuned code. Prediction and pricing share no arithmetic with the
// real ones.
import crc
import ./archive { Archive }
import ./block { Decoder, Encoder, max_text_size }
import ./error_code { Code }
import ./file_format { Head, Refusal }
import ./predictor { Formula, Predictor, Source }
import ./sheet { DropoutCursor, Layout, Sheet, max_channels }

fn level(sheet: Sheet, channel: Int, row: Int) -> i128 {
  column = sheet.columns[channel]
  if row < 0 { column.origin else 0 } else { column.levels[row] }
}

fn change(sheet: Sheet, channel: Int, row: Int) -> i128 {
  level(sheet, channel, row) - level(sheet, channel, row - 1)
}

pub fn value(sheet: Sheet, source: Source, row: Int) -> i128 {
  match source.input {
    :change => change(sheet, source.channel, row)
    :last_change => change(sheet, source.channel, row - 1)
    :earlier_change => change(sheet, source.channel, row - 2)
    :last_level => level(sheet, source.channel, row - 1)
  }
}

pub fn error(sheet: Sheet, formula: Formula, channel: Int, row: Int) -> Int {
  var sum = i128(formula.bias)
  for term in formula.terms { sum += i128(term.weight) * value(sheet, term.source, row) }
  predicted = Int(i32.wrap(sum)).floor_div(2.pow(formula.shift))
  i32.wrap(change(sheet, channel, row) - predicted)
}

// In 1024ths of a bit.
fn error_price(code: Code, error: Int) -> Int {
  number = if error < 0 { -2 * error - 1 } else { 2 * error }
  var token = 0, first = 0, extra = 0
  while first + 2.pow(extra) <= number {
    first += 2.pow(extra)
    token += 1
    if token == 16 { extra = 3 } else if token > 16 and token % 2 == 0 { extra += 1 }
  }

  if token >= code.size { (token, extra) = (56, 32) }
  bits = F64(extra) - (F64(code.shares[token]) / 4096.0).log2()
  (bits * 1024.0).round().to_int() else panic("the share isn't empty")
}

pub fn row_price(sheet: Sheet, predictor: Predictor, row: Int) -> Int {
  var price = 0
  for channel, model in predictor.channels {
    if sheet.columns[channel].dropouts.any(dropout => dropout.start <= row < dropout.end) {
      continue
    }

    price += error_price(model.code, error(sheet, model.formula, channel, row))
  }

  price
}

pub fn print(layout: Layout, sheet: Sheet) -> List<u8> {
  var out = List<u8>(), cursor: DropoutCursor = [0; max_channels]
  all_times = layout.times_in(sheet)
  for row in 0..=sheet.rows {
    for aside in sheet.asides {
      if aside.row == row { out.extend(aside.text) }
    }

    if row < sheet.rows {
      layout.print_row(sheet, all_times, row, edit cursor, edit out)
    }
  }

  out
}

// Packs a log that's all in memory. It's cut after whole lines, unless a line is too long for a
// block.
pub fn archive_of(
  log: [u8],
  layout: Layout,
  predictors: [Predictor],
  block_size: Size = max_text_size,
) -> Archive {
  var pieces = List<[u8]>(), rest = log
  while rest.size > block_size {
    end = (rest[..block_size].find_last('\n') else block_size - 1) + 1
    pieces.push(rest[..end])
    rest = rest[end..]
  }

  if not rest.is_empty() { pieces.push(rest) }
  encoder = Encoder.new(layout, predictors)
  Archive.of(layout, predictors, pieces.map(text => encoder.encode(text))).0
}

pub fn file_of(packed: Archive) -> List<u8> {
  Archive { layout, predictors, blocks } = packed
  var file = file_format.encode_start(Head { layout, predictors, block_count: blocks.size })
  for block in blocks { file.extend(file_format.encode_block(block)) }
  file.put_le32(crc.crc32(0, file))
  file
}

pub fn log_of(packed: Archive) -> List<u8> {
  decoder = Decoder.new(packed.layout, packed.predictors)
  packed.blocks.flat_map(block => decoder.decode(block)) catch _ { fail Refusal.malformed }
}
