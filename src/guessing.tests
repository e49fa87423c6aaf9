import random
import ./logs
import ./spelling { spelling_count }

// clocks.tests has the roles.
fn guessed(cells: Str) -> Notation {
  Notation { ..guess_layout(cells.replace(" ", "\n")).notations[0], role: :sensor }
}

test "the places are guessed, and an odd cell doesn't sway them" {
  expect guessed("") == Notation {}
  expect guessed("speed 7.50 7.51 0 7.60 7.70") == Notation { places: 2, min_places: 2 }
  expect guessed("7.5 7.51 8.0 7.62") == Notation { places: 2, min_places: 1 }
  expect guessed("0.1 0.2 0.30000000000000004 0.4") == Notation { places: 1, min_places: 1 }
}

test "a marker has no more say in how times are spelled than one of them, but a sensor's 0 has" {
  marker = "0 ".repeat(20)
  expect guessed(marker + "1772431200.000 1772431200.100") == Notation { places: 3, min_places: 3 }
  expect guessed(marker + "2026-03-02T06:00:00Z 2026-03-02T06:00:01Z").spelling.form == :t_date_zone
  expect guessed(marker + "17.000 17.100") == Notation {}
}

test "a step is guessed only from readings that change" {
  expect guessed("65535 " + List.filled_by(200, n => "{n * n % 199 * 40}").join(" ")).step == 40
  expect guessed("600 ".repeat(200)).step == 1
}

fn separator_of(log: Str) -> Separator { guess_layout(log).separator }

test "each separator is found, even with no numbers to go by" {
  separator = each(Separator.all)
  expect separator_of(each("a|b\n1.5|-2\n|3\n", "a|b\n").replace("|", separator.text)) == separator
}

test "the separator is the one that finds the most bytes of numbers, and a comma if there's none" {
  expect separator_of("1,2,ABS;ESP;a\tb, c\n") == :comma
  expect separator_of("speed, km/h;rpm\n17;600\n") == :semicolon
  expect separator_of(each("", "7\n8\n9\n# a;b\n")) == :comma
}

test "each column has its own quotes and decimal mark, and a comma needs another separator" {
  layout =
    guess_layout("1,5|2.5|\"3\"\n2|2,5|\"4\"\n3|3.5|\"4,5\"\n".replace("|", each(";", "; ", "\t")))
  expect layout.notations.map(
    notation => (notation.spelling.is_quoted, notation.spelling.has_comma)
  ) == [(false, true), (false, false), (true, true)]
  expect separator_of(each("1,5;2,5\n", "17,35;-0,0\n")) == :semicolon
  expect guess_layout("1,5, 2.25\n").notations[0] == Notation {}
  expect guess_layout("\"1,5\",2\n").notations.size == 3
}

test "it guesses what the plain version does" (seed: Int, rows: u8) {
  var rng = random.new(seed)
  (_, log) = logs.varied(edit rng, rows)
  cut = log[..rng.below(log.size + 1)]
  expect guess_layout(log) == plain_layout(log) and guess_layout(cut, 100) == plain_layout(cut)
}

test "it guesses what the plain version does, from lines of any shape" (picks: List<u8>) {
  text = picks.map(pick => "0157.-,,; \t\"\r\n\n".bytes[Int(pick) % 15])
  for size in [1, 7, part_size] { expect guess_layout(text, size) == plain_layout(text) }
}

test "a short number is read as the plain version would, if it's read at all" {
  start = each("", "1111")
  for size in 0..=5 {
    for n in 0..6.pow(size) {
      cell = concat([start, List.filled_by(size, at => "-.019:".bytes[n / 6.pow(at) % 6])])
      is_short = cell.size <= 8 and not cell.starts_with("-")
      expect short_number(concat([cell, ",7777777"]), 0, cell.size)
        == (if is_short { notation.parse(cell) } else { none })
    }
  }
}

fn plain_layout(text: [u8]) -> Layout {
  guesses = Separator.all
    .map(separator => plain_guess(text, separator))
    .filter(guess => guess.layout.notations.size > 1 or guess.layout.separator is :comma)
  most = guesses.map(guess => guess.number_bytes).max()
  copy (guesses.last_where(guess => guess.number_bytes == most) else panic("one has most")).layout
}

fn plain_guess(text: [u8], separator: Separator) -> Guess {
  lines = text.split('\n').filter(line => not line.is_empty())
  has_crlf = 2 * lines.count(line => line.ends_with("\r")) > lines.size
  rows = lines.map(line => {
    (line.strip_suffix("\r") else line).replace(separator.text, "\n")
      .split('\n')
      .map(cell => copy cell)
  })

  var cells_by_width = [0; max_channels + 1]
  for row in rows {
    if row.size <= max_channels { cells_by_width[row.size] += row.size }
  }

  width = max(cells_by_width.find_max_by(cells => cells) else panic("it isn't empty"), 1)
  usual = rows.filter(row => row.size == width)
  spellings = List
    .filled_by(spelling_count, id => Spelling.with_id(id))
    .filter(spelling => separator.allows_decimal_comma() or not spelling.has_comma)
  notations =
    List.filled_by(width, channel => plain_notation(usual.map(row => row[channel][..]), spellings))
  number_bytes = usual
    .flat_map(row => copy row)
    .filter(cell => spellings.any(spelling => plain_number(cell, spelling) is not none))
    .sum(cell => cell.size)
  Guess { layout: Layout { notations, has_crlf, separator }, number_bytes }
}

fn plain_number(cell: [u8], spelling: Spelling) -> Number? {
  if times.parse(cell, spelling) is some((seconds, _)) { return seconds }
  if spelling.form.is_dated { return none }
  notation.parse(try spelling.inside(cell), spelling.mark())
}

// The cells that choose the spelling. Among times from 1970, a repeat has no say.
fn plain_voters(cells: [[u8]], spellings: [Spelling]) -> List<[u8]> {
  var last = Map<(Int, Int), Int>(), voters = List<[u8]>(), large = 0
  for cell in cells {
    spelling = spellings.first_where(tried => plain_number(cell, tried) is not none) else continue
    number = plain_number(cell, spelling) else panic("it was just read")
    shape = (Int(spelling.id()), Int(number.places))
    if last.get(shape) == number.digits { continue }
    last[shape] = number.digits
    voters.push(cell)
    large += Int(number.digits / 10.pow(number.places) >= 100_000_000)
  }

  if last.size > 1 and 2 * large > voters.size { voters } else { copy cells }
}

fn plain_counts(numbers: [Number]) -> PlaceCounts {
  var counts = [[0; 2]; max_digits]
  for number in numbers { counts[number.places][Int(number.digits % 10 == 0)] += 1 }

  are_long = 2 * numbers.count(number => number.digits >= 10.pow(17)) > numbers.size
  are_whole = 2 * numbers.count(number => number.places == 0) > numbers.size
  if are_long and are_whole { counts[1..].fill([0, 0]) }
  counts
}

fn plain_notation(cells: [[u8]], spellings: [Spelling]) -> Notation {
  voters = plain_voters(cells, spellings)
  spelling = spellings.max_by(tried => voters.count(cell => plain_number(cell, tried) is not none))
    else panic("there's a spelling")
  numbers = cells.filter_map(cell => plain_number(cell, spelling))
  counts = plain_counts(numbers)
  unstepped = plain_places(plain_counts(voters.filter_map(cell => plain_number(cell, spelling))))
  var readings = numbers.filter_map(number => unstepped.reading_of(number))
  readings.dedup()
  found = Notation { ..unstepped, spelling, step: plain_step(readings) }
  clocks.as_clock(found, readings, counts) else found
}

fn plain_places(counts: PlaceCounts) -> Notation {
  var best = Notation {}, most_saved = 0
  for places in 0..max_digits {
    for min_places in reverse 0..=places {
      candidate = Notation { places, min_places }
      var spelled = 0
      for shown, by_ending in counts {
        if candidate.spells(shown, false) { spelled += by_ending[0] }
        if candidate.spells(shown, true) { spelled += by_ending[1] }
      }

      saved = spelled * (text_bits - places * 10 / 3)
      if saved > most_saved { (best, most_saved) = (candidate, saved) }
    }
  }

  best
}

fn plain_step(readings: [Int]) -> Step {
  var best: Step = 1, most_saved = text_bits
  for part in 0..8 {
    var step = 0
    for reading in readings[readings.size * part / 8..].first_items(32) { step = step.gcd(reading) }
    if step <= 1 or step == best { continue }
    on_step = readings.count(reading => reading % step == 0)
    saved = on_step * (u64(step).bit_width() - 1) - (readings.size - on_step) * text_bits
    if saved > most_saved { (best, most_saved) = (step, saved) }
  }

  best
}
