import random
import ./guessing { guess_layout }
import ./plain
import ./scanning

fn guessed(cells: [Text]) -> Notation { guess_layout(cells.join("\n")).notations[0] }

// The cells that are kept as text, when only the first ones were in the sample.
fn texts(sampled: [Text], unseen: [Text] = []) -> List<Text> {
  log = (sampled + unseen).join("\n") + "\n"
  layout = guess_layout(sampled.join("\n"))
  sheet = layout.parse(log)
  expect plain.print(layout, sheet) == log.bytes
  sheet.columns[0].dropouts.map(dropout => dropout.text.utf8_lossy())
}

test "a count stays a reading across any gap or setback, and off its step" {
  (unit, first, last) = each(
    ("#", "0", "7289654399"),
    ("#.000", "0.037", "7289654399.999"),
    ("#.0000000", "0.0000001", "7289654399.9999999"),
    ("#.000000000", "0.000000001", "7289654399.999999999"),
    ("#000000", "37", "7289654399999999"),
    ("#000000000", "37", "7289654399999999999"),
  )

  start = each(1, 1_772_431_200)
  steady = List.filled_by(300, n => unit.replace("#", "{start + n}"))
  jumps: List<Text> = [last, first, steady[0], last, last, steady[1], steady[2]]
  expect texts(steady, jumps).is_empty() and texts(jumps + steady + jumps).is_empty()
}

test "a count that's negative, after 2200 or spelled otherwise is text" {
  odd: List<Text> = [
    "-1", "7289654400000000000", "9999999999999999999", "01772431200000000417", "1772431200.5",
  ]
  expect texts(List.filled_by(9, n => "{1_772_431_200_000_000_417 + n}") + odd) == odd
}

test "where final zeros are dropped, a time may have more or fewer decimals than the sample's" {
  zero = each(".0", "")
  tenths = List.filled_by(100, n => "{1_772_431_200 + n / 10}.{n % 10}".replace(".0", zero))
  expect texts(tenths, ["1772431300.123456789", "1772431300.25", "1772431300.50"])
    == ["1772431300.50"]
  expect texts(["1772431200.123456789", "1772431200.2234567"], ["1772431201", "1772431201.5"])
    .is_empty()
  expect texts(["1772431200.100", "1772431200.200"], ["1772431200.3", "1772431200.4001"]).size == 2
}

test "a sensor isn't a clock, even with large or stray values, but times in any order are" {
  var rng = random.new(1)
  (noise, times_end) = each((1000, 7_289_654_400), (1 << 32, end_ticks))
  expect guessed(List.filled_by(500, _ => "{rng.below(noise)}")).role == :sensor
  expect guessed(List.filled_by(500, n => "{if n % 20 == 0 { (1 << 32) - 1 } else { n }}")).role
    == :sensor
  expect guessed(List.filled_by(500, _ => "{rng.below(times_end)}")).role == :clock
}

test "a dated time stays a reading across any gap, setback or change of offset" {
  steady = List.filled_by(300, n => "2026-03-29T01:{(n / 10).zero_pad(2)}:59.{n % 10}00+01:00")
  jumps: List<Text> = [
    "2026-03-29T03:00:00.000+02:00",
    "2200-12-31T23:59:59.999-12:00",
    "1970-01-01T00:00:00.037+14:00",
    "1970-01-01T00:00:00.037Z",
    "1970-01-01T00:00:00.137Z",
  ]

  expect texts(steady, jumps).is_empty() and texts(jumps + steady + jumps).is_empty()
}

test "dated times on the second may be followed by finer ones, but not by another spelling" {
  odd: List<Text> = ["2026-03-02 06:00:03Z", "2026-03-02T06:00:04", "2026-03-02T06:00:05.50Z", "17"]
  expect texts(
    ["2026-03-02T06:00:00Z", "2026-03-02T06:00:01Z"],
    odd + ["2026-03-02T06:00:06.000000001Z"],
  ) == odd
}

test "a clock that's now and then off its step has none, unless its ticks are too many for a level" {
  (period, late) = each((100, 0), (100, 1), (10_000_000_000, 1))
  cells = List.filled_by(
    1000,
    n => "{1_772_431_200 * 10.pow(9) + n * period + late * Int(n % 300 == 299)}",
  )
  expect guessed(cells).step == if period == 100 and late == 1 { 1 } else { period }
}

test "times may run backwards, and nanoseconds that are close together may come in any order" {
  var rng = random.new(1)
  backwards = List.filled_by(500, n => "{1_772_431_200 - n}")
  expect texts(backwards, ["7289654399"]).is_empty()
  expect texts(List.filled_by(500, _ => "{1_772_431_200 * 10.pow(9) + rng.below(1000)}")).is_empty()
}

test "a marker that keeps interrupting a count is text, unless the count needs anchors anyway" {
  cells = List.filled_by(500, n => if n % 20 == 9 { "0" } else { "{1_772_431_200_000 + n}" })
  expect texts(cells) == List.filled(25, "0")
  expect texts(cells[..100]).is_empty() and texts(cells + ["1872431200000"]).is_empty()
}

test "a level that seldom changes keeps its step, despite a stray value" {
  cells = List.filled_by(3000, n => if n == 999 { "65535" } else { "{125 * (n / 20)}" })
  expect guessed(cells).step == 125
}

// How a logger spells a time, where # is its seconds and @ its milliseconds.
const time_forms: List<Text> = ["#.@", "#.@000", "#@", "#@000", "#@000000"]

// A marker is spelled as a time would be, or else is just a whole number.
fn any_marker(edit rng: random.Rng, form: Str) -> Text {
  seconds = [0, 315_964_800, 946_684_800, 4_102_444_800][rng.below(4)]
  if seconds > 0 and rng.chance(0.7) { return form.replace("#", "{seconds}").replace("@", "000") }
  "{[seconds, seconds, -1, (1 << 32) - 1][rng.below(4)]}"
}

test "real times are readings, wherever the markers stand and wherever a block starts" (seed: Int) {
  var rng = random.new(seed)
  form = time_forms[rng.below(time_forms.size)]
  marker = any_marker(edit rng, form)
  period = [100, 1000][rng.below(2)]

  // Markers come alone or in runs, and may be most of the log. The sample has the first 200 rows.
  (longest_marked, longest_real) = (1 << rng.below(7), 1 << rng.below(6))
  var cells = List<Text>(), is_marked = rng.chance(0.5), ms = 1_772_431_200_000
  while cells.size < 400 {
    for _ in 0..=rng.below(if is_marked { longest_marked } else { longest_real }) {
      // After the sample, a time may be late or come after a long gap.
      if cells.size >= 200 and rng.chance(0.02) { ms += [37, 3_000_000_037][rng.below(2)] }
      ms += period
      time = form.replace("#", "{ms / 1000}").replace("@", (ms % 1000).zero_pad(3))
      cells.push(if is_marked { copy marker } else { time })
    }

    is_marked = not is_marked
  }

  layout = guess_layout(cells[..200].join("\n"))
  for block in cells.chunks(1 + rng.below(400)) {
    log = block.join("\n") + "\n"
    sheet = scanning.parse(layout, log)
    expect sheet == layout.parse(log) and plain.print(layout, sheet) == log.bytes
    for dropout in sheet.columns[0].dropouts { expect dropout.text.utf8_lossy() == marker }
  }
}

test "a few lone times among negative markers are a clock's, even across a gap" {
  cells: List<Text> = ["-1", "1772431200000000", "-1", "1772431200100000", "-1"]
  expect texts(cells, ["1775431224474037"]) == ["-1", "-1", "-1"]
}

test "a level that stands still isn't taken for the marker of two codes" {
  level = each("7", "-7")
  cells = List.filled_by(60, n => if n % 3 == 2 { "{(1 << 32) - 1 - n % 2}" } else { level })
  expect texts(cells) == cells.filter(cell => cell != level)
}

test "a level that stands still isn't taken for the marker of a stray value" {
  expect texts(List.filled_by(40, n => if n % 2 == 0 { "7" } else { "4294967295" }))
    == List.filled(20, "4294967295")
}
