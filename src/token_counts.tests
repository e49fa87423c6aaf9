import random
import ./logs
import ./plain

fn expect_plain_counts(log: [u8], formula: Formula, channel: Int, spans: [Span]) {
  sheet = logs.wild_layout().parse(log)
  var counts = [0; escape + 1]
  for span in spans {
    for row in span.start..span.end {
      dropouts = sheet.columns[channel].dropouts
      if dropouts.any(dropout => dropout.start <= row < dropout.end) { continue }
      counts[
        error_code.token_of(error_code.fold(i32(plain.error(sheet, formula, channel, row))))
      ] += 1
    }
  }

  expect count_tokens(Grid.of(sheet.rows, sheet.columns), formula, channel, spans) == counts
}

test "wild errors are counted as the plain version would" (seed: Int, cut: u8) {
  var rng = random.new(seed)
  channel = rng.below(3)
  formula = logs.wild_predictor(edit rng).channels[channel].formula
  spans = [Span { start: 0, end: Int(cut) % 50 }, Span { start: 55, end: 90 }]
  expect_plain_counts(logs.wild(edit rng, 90), formula, channel, spans)
}

test "so are small errors with a few large ones, over more than one buffer" {
  var rng = random.new(1)
  log = List.filled_by(9000, _ => "{rng.below(if rng.chance(0.002) { 1 << 30 } else { 5 })},,0\n")
  spans = [Span { start: 0, end: 13 }, Span { start: 20, end: 9000 }]
  expect_plain_counts(log.join(""), Formula {}, each(0..3), spans)
}
