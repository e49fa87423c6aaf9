import random
import ./guessing { guess_layout }
import ./plain
import ./scanning

// Each is off the step of 5, or out of reach of a value that's within 10^6 of 0.
const strays: List<Text> = ["2194967296", "99999999995", "-99999999995", "4294967295000"]

test "a stray value never turns a good one into text, wherever it is in its block" (seed: Int) {
  var rng = random.new(seed)
  stray = strays[rng.below(strays.size)]
  (step, trend, noise) = ([1, 5][rng.below(2)], rng.between(-2, 2), [0, 9][rng.below(2)])
  (rows, zero_at) = (rng.between(40, 300), rng.between(-20, 320))
  var cells = List.filled_by(rows, n => {
    "{step * (100 * trend * (n - zero_at) + rng.between(-noise, noise) - 1)}"
  })

  // The sample may not have the stray, and a block may start with it.
  unseen = guess_layout(cells.join("\n"))
  start = rng.below(rows - 30)
  for _ in 0..rng.between(1, 12) {
    cells[if rng.chance(0.2) { start } else { rng.below(rows) }] = stray
  }

  layout = if rng.chance(0.3) { unseen } else { guess_layout(cells.join("\n")) }
  log = cells[start..].join("\n") + "\n"
  sheet = scanning.parse(layout, log)
  expect sheet == layout.parse(log) and plain.print(layout, sheet) == log.bytes
  for dropout in sheet.columns[0].dropouts { expect dropout.text.utf8_lossy() == stray }
}

test "one negative reading outweighs a repeated stray that would take anchors" {
  text =
    "S -197 2 198 S 398 S 599 804 994 1191 ".replace("S", each("4294967295000", "-99999999995"))
  log = text.replace(" ", "\n")
  sheet = guess_layout(log).parse(log)
  expect sheet.columns[0].dropouts.map(dropout => dropout.start) == [0, 4, 6]
}

test "of two sets of values that are far apart, the one that changes more is read" {
  sensor = Layout { notations: [Notation {}], has_crlf: false }
  (cells, text_rows) = each(
    ("F F F F F F F F F F 1 2 3 4 5 6 7 8 9", "0 1 2 3 4 5 6 7 8 9"),
    ("F F F F F F F F F F 1 2 3 4 5 6 7 8", "10 11 12 13 14 15 16 17"),
    ("0 1 0 1 F1 F2 F3", "4 5 6"),
    ("F 7 7 F 7", "0 3"),
    ("F 7 F 7", "1 3"),
    ("0 0 0 F1 0 F2", "3 5"),
  )

  text = cells.replace("F", "9000000000")
  dropouts = sensor.parse(text.replace(" ", "\n") + "\n").columns[0].dropouts
  rows = dropouts.flat_map(run => List.filled_by(run.end - run.start, n => "{run.start + n}"))
  expect rows.join(" ") == text_rows
}
