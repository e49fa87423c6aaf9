import random
import ./logs
import ./notation

fn expect_plain_sheet(seed: Int, rows: Size) {
  var rng = random.new(seed)
  (layout, log) = logs.varied(edit rng, rows)
  expect parse(layout, log) == layout.parse(log)

  // Now a few bytes are changed, so that cells are nearly readings, and lines are nearly rows.
  var damaged = copy log
  for _ in 0..min(log.size, 5) {
    damaged[rng.below(log.size)] = "0-.,; \t\"\n\r/:\u{0}é".bytes[rng.below(15)]
  }

  expect parse(layout, damaged) == layout.parse(damaged)
}

test "it makes the plain version's sheet" (seed: Int, rows: u8) {
  expect_plain_sheet(seed, Int(rows) % 40)
}

test "it makes the plain version's sheet, across tiles and windows" {
  expect_plain_sheet(each(0..30), each(257, 1500))
}

test "it reads every short cell as the plain version does, after any digits" {
  places = each(0..3)
  notation = notation.Notation { places, min_places: each(0, places), step: each(1, 5) }
  layout = Layout { notations: [notation], has_crlf: false }
  start = each("", "111111", "-1111111", "1111111111111")
  var log = copy "{start}5{if places > 0 { "." } else { "" }}{"5".repeat(places)}\n".bytes
  for size in 0..=4 {
    for n in 0..5.pow(size) {
      log.extend(concat([
        start,
        List.filled_by(size, at => "-.015".bytes[n / 5.pow(at) % 5]),
        "\n",
      ]))
    }
  }

  expect parse(layout, log) == layout.parse(log)
}

test "it agrees on the edge of an origin's reach, and on lines too long or too short for a window" {
  layout = Layout { notations: [notation.Notation {}], has_crlf: each(false, true) }
  log = each(
    "1800000000000\n1802147483647\n1802147483648\n1797852516352\n1797852516351\n",
    "1\n" + "\n".repeat(20_000),
    "1\r\n" + "\r\n".repeat(9000) + "\n",
    "1\n" + "7".repeat(window_size - each(0, 1, 2)) + "\n2\n3",
  )

  expect parse(layout, log) == layout.parse(log)
}
