// Guesses a log's layout from a sample of it.
import masks
import parallel
import ./cell_tile
import ./clocks
import ./divisor { Divisor }
import ./notation { Notation, Number, Places, Step, max_digits }
import ./numbers { Numbers, PlaceCounts }
import ./separator { Separator }
import ./sheet { Layout, max_channels }
import ./spelling { Spelling }
import ./strays
import ./times

// A sample is indexed in parts of about this size, on separate cores.
const part_size = 64 * 1024

// Chooses the layout that most of these lines have.
pub fn guess_layout(text: [u8], least_part_size: Size = part_size) -> Layout {
  require text.size < 1 << 31

  var parts = List<[u8]>(), start: Size = 0
  for least_end in 0..text.size by max(least_part_size, 1) {
    if least_end < start or least_end == 0 { continue }
    end = min(least_end + text[least_end..].find_or_end('\n') + 1, text.size)
    parts.push(text[start..end])
    start = end
  }

  parts.push(text[start..])
  guesses = parallel.map(Separator.all, separator => {
    if separator is :comma or separator.is_in(text) { Guess.of(parts, separator) } else { none }
  })

  // A tie goes to the later separator.
  found = guesses.filter_map(guess => copy guess).reversed()
  copy (found.max_by(guess => guess.number_bytes) else panic("a comma always gives one")).layout
}

// A layout, and how much of the text it finds numbers in. That says more than a count of them
// would: `1,5;2,5` has two numbers at either separator.
data Guess { layout: Layout, number_bytes: Int }

// Returns none if it's not a comma, and the usual line doesn't have it.
fn Guess.of(parts: [[u8]], separator: Separator) -> Guess? {
  indexes = parallel.map(parts, part => CellIndex.of(part, separator))
  cells_by_width = List.filled_by(max_channels + 1, width => {
    width * indexes.sum(index => index.lines_by_width[width])
  })

  width = max(cells_by_width.find_max_by(cells => cells) else panic("it isn't empty"), 1)
  if width == 1 and separator is not :comma { return none }
  columns = parallel.filled_by(width, channel => {
    var numbers = Numbers.with_room(cells_by_width[width] / width), bytes = 0
    for at, index in indexes {
      bytes += index.add_numbers(parts[at], width, channel, edit numbers)
    }

    (bytes, guess_notation(numbers))
  })

  with_cr = indexes.sum(index => index.with_cr)
  layout = Layout {
    notations: columns.map(((_, notation)) => notation),
    has_crlf: 2 * with_cr > indexes.sum(index => index.lines),
    separator,
  }

  Guess { layout, number_bytes: columns.sum(((bytes, _)) => bytes) }
}

// Where some lines' cells are, and counts of the lines that aren't empty.
data CellIndex {
  separator: Separator,
  starts: List<u32>,
  firsts: List<u32>,
  lines: Int,
  with_cr: Int,
  lines_by_width: [Int; max_channels + 1],
}

fn CellIndex.of(text: [u8], separator: Separator) -> CellIndex {
  (starts, firsts) = find_cells(text, separator)
  var lines = 0, with_cr = 0, lines_by_width = [0; max_channels + 1]
  for line in 1..firsts.size {
    (start, end) = (starts[firsts[line - 1]], starts[firsts[line]] - 1)
    if start == end { continue }
    lines += 1
    with_cr += Int(text[end - 1] == '\r')
    width = Int(firsts[line] - firsts[line - 1])
    if width <= max_channels { lines_by_width[width] += 1 }
  }

  CellIndex { separator, starts, firsts, lines, with_cr, lines_by_width }
}

// Returns where each cell starts, and the number of each line's first cell. Each list has one more
// item, as if a line feed and another line came after the text.
simd fn find_cells(text: [u8], separator: Separator) -> (List<u32>, List<u32>) {
  var starts: List<u32> = [0], firsts: List<u32> = [0], chunk = [u8(0); 64]
  var finder = separator.finder()
  starts.reserve(text.size / 4)
  for at in 0..=text.size by 64 {
    if at + 64 <= text.size {
      for k in 0..64 { chunk[k] = text[at + k] }
    } else {
      chunk.fill(0)
      chunk[..text.size - at].copy_from(text[at..])
      chunk[text.size - at] = '\n'
    }

    line_ends = masks.bitmask_x64(k => chunk[k] == '\n')
    cell_ends = line_ends | finder.ends_in(chunk)
    var left = line_ends
    while left != 0 {
      firsts.push(u32(starts.size + (cell_ends & (left -% 1) & ~left).count_ones()))
      left = masks.clear_first_set_bit(left)
    }

    left = cell_ends
    while left != 0 {
      starts.push(u32(at + masks.first_set_bit(left) + 1))
      left = masks.clear_first_set_bit(left)
    }
  }

  (starts, firsts)
}

// Adds the numbers among a channel's cells, and returns how many bytes they take.
fn CellIndex.add_numbers(self, text: [u8], width: Int, channel: Int, edit numbers: Numbers) -> Int {
  (starts, firsts) = (@starts[..], @firsts[..])
  ending = if channel < width - 1 { @separator.text.size } else { 1 }
  allows_comma = @separator.allows_decimal_comma()
  var bytes = 0
  for line in 1..firsts.size {
    first = Int(firsts[line - 1])
    if firsts[line] != first + width { continue }
    var (start, end) = (Int(starts[first + channel]), Int(starts[first + channel + 1]) - ending)
    if channel == width - 1 and end > start and text[end - 1] == '\r' { end -= 1 }
    (number, spelling) = if short_number(text, start, end) is some(short) {
      (short, Spelling {})
    } else {
      recognize(text[start..end], allows_comma) else continue
    }

    numbers.push(number, u8(spelling.id()))
    bytes += end - start
  }

  bytes
}

// Reads a number or a time in whatever spelling it has.
fn recognize(cell: [u8], allows_comma: Bool) -> (Number, Spelling)? {
  spelling = Spelling.of(cell, allows_comma)
  number = notation.parse(try spelling.inside(cell), spelling.mark())
    else (try times.parse(cell, spelling)).0
  (number, spelling)
}

// Reads most cells without a branch on their length. Where it returns a number, `notation.parse`
// returns the same.
inline fn short_number(text: [u8], start: Int, end: Int) -> Number? {
  size = end - start
  if size < 1 or size > 8 or start > text.size - 8 { return none }
  word = text.load_le64(start) ^ 0x3030_3030_3030_3030
  var values = word <<% (64 - 8 * size), places: Places = 0, whole_size = size
  others = ((values +% 0x7676_7676_7676_7676) | values) & 0x8080_8080_8080_8080
  if others != 0 {
    point_at = others.trailing_zeros() & 56
    if others & (others - 1) != 0 or (values >> point_at) & 0xff != u64('.' ^ '0') { return none }
    places = 7 - point_at / 8
    whole_size -= places + 1
    if places == 0 or whole_size == 0 { return none }
    before = (u64(1) << point_at) - 1
    values = (values & ((~before) <<% 8)) | ((values & before) <<% 8)
  }

  if (word & 0xff == 0) & (whole_size > 1) { return none }
  Number { digits: Int(cell_tile.value_of(values)), places }
}

// Roughly what a cell costs when the notation can't spell it, and it's kept as text.
const text_bits = 64

// Chooses the notation that should make these cells smallest. A few odd ones don't sway it.
fn guess_notation(take numbers: Numbers) -> Notation {
  voters = strays.voters_among(numbers)
  spelling = voters?.commonest_spelling() else numbers.commonest_spelling()
  counts = numbers.place_counts(spelling)
  unstepped = Notation { ..guess_places(voters?.place_counts(spelling) else counts), spelling }

  // A repeated reading costs little, whether it's on a step or not, so it's counted once.
  readings = numbers.into_readings_without_repeats(unstepped)
  found = Notation { ..unstepped, step: guess_step(readings) }
  clocks.as_clock(found, readings, counts) else found
}

fn guess_places(counts: PlaceCounts) -> Notation {
  var best = Notation {}, most_saved = 0
  for places in 0..max_digits {
    for min_places in reverse 0..=places {
      candidate = Notation { places, min_places }
      var spelled = 0
      for shown, by_ending in counts {
        if candidate.spells(shown, false) { spelled += by_ending[0] }
        if candidate.spells(shown, true) { spelled += by_ending[1] }
      }

      saved = spelled * (text_bits - places * 10 / 3)  // A decimal place takes about 10/3 bits.
      if saved > most_saved { (best, most_saved) = (candidate, saved) }
    }
  }

  best
}

// Sensors count in steps such as 0.125 rpm. This tries the common divisor of a few short runs.
simd fn guess_step(readings: [Int]) -> Step {
  var best: Step = 1, most_saved = text_bits
  for part in 0..8 {
    var step = 0
    for reading in readings[readings.size * part / 8..].first_items(32) { step = step.gcd(reading) }
    if step <= 1 or step == best { continue }
    divisor = Divisor.of(step)
    on_step = readings.count(reading => divisor.divide(u64.wrap(max(reading, 0 -% reading))).1)
    saved = on_step * (u64(step).bit_width() - 1) - (readings.size - on_step) * text_bits
    if saved > most_saved { (best, most_saved) = (step, saved) }
  }

  best
}
