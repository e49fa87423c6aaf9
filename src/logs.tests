// Logs, predictors and packed files that several modules' tests share.
import random
import ./error_code { Code, Share }
import ./grid { Grid }
import ./guessing { guess_layout }
import ./notation { Notation, Role }
import ./packer { Output, Packer }
import ./plain
import ./predictor { ChannelModel, Formula, Input, Predictor, Source, Term }
import ./separator { Separator }
import ./sheet { Layout }
import ./span { Span }
import ./spelling { Form, Spelling }
import ./times { Time }
import ./truck { Truck }

pub fn drive(rows: Size, seed: Int = 1) -> List<u8> {
  var rig = Truck.new(seed), log = copy truck.header.bytes
  for _ in 0..rows { log.extend(rig.next_line()) }
  log
}

// Three channels that jump about by every size up to 2^31, with many dropouts.
pub fn wild(edit rng: random.Rng, rows: Size) -> List<u8> {
  var log = List<u8>()
  for _ in 0..rows {
    reach = 1 << rng.below(32)
    cells =
      List.filled_by(3, _ => if rng.chance(0.2) { "" } else { "{rng.between(-reach, reach)}" })
    log.extend("{cells.join(",")}\n")
  }

  log
}

pub fn wild_layout() -> Layout {
  Layout { notations: List.filled(3, Notation {}), has_crlf: false }
}

// A predictor for `wild`, with any terms, weights and shares at all.
pub fn wild_predictor(edit rng: random.Rng) -> Predictor {
  var channels = List<ChannelModel>()
  for channel in 0..3 {
    reach = 1 << rng.below(31)
    terms = List.filled_by(rng.below(predictor.max_terms + 1), _ => Term {
      source: Source { channel: rng.below(3), input: Input.all[rng.below(Input.all.size)] },
      weight: i32(rng.between(-reach, reach)),
    })

    formula = Formula {
      terms: terms.filter(term => term.source.is_known_for(channel)),
      bias: i32(rng.between(-reach, reach)),
      shift: rng.below(32),
    }

    shares = List.filled_by(rng.below(57), _ => Share(u16(1 + rng.below(70))))
    channels.push(ChannelModel { formula, code: Code.of(shares) else panic("they fit") })
  }

  Predictor { channels }
}

// Expects every channel to rise by this much in each row.
pub fn rising_by(change: i32) -> Predictor {
  code = Code.of([4095]) else panic("it fits")
  Predictor { channels: List.filled(3, ChannelModel { formula: Formula { bias: change }, code }) }
}

// Any layout, and a log that mostly follows it. Its readings are of every length and either sign.
pub fn varied(edit rng: random.Rng, rows: Size) -> (Layout, List<u8>) {
  separator = Separator.all[rng.below(Separator.all.size)]
  notations = List.filled_by(1 + rng.below(3), _ => any_notation(edit rng, separator))
  layout = Layout { notations, has_crlf: rng.chance(0.3), separator }
  middles = notations.map(_ => [0, 0, 1, 3, -1][rng.below(5)] * 10.pow(rng.below(16)))
  reaches = notations.map(_ => 1 << rng.below(if rng.chance(0.7) { 12 } else { 33 }))
  oddness = [0.0, 0.002, 0.1][rng.below(3)]
  var log = List<u8>()
  for _ in 0..rows {
    for channel, notation in notations {
      if channel > 0 { log.extend(separator.text) }
      reading = middles[channel] + rng.between(-reaches[channel], reaches[channel])
      if rng.chance(oddness) {
        log.extend(odd_cells[rng.below(odd_cells.size)])
      } else if notation.role is not :sensor and rng.chance(oddness) {
        ticks = rng.below(times.end_ticks >> rng.below(62))
        put_time(notation, Time { ticks, zone: rng.below(times.max_zone + 1) }, edit log)
      } else if notation.spelling.form.is_dated {
        put_time(notation, Time { ticks: reading.abs() *% notation.ticks_per_step() }, edit log)
      } else {
        notation.write(reading, edit log) catch _ { panic("it's under 2^63") }
      }
    }

    log.extend(if rng.chance(oddness / 8.0) { "\n#\n" } else { layout.line_end() })
  }

  (layout, log)
}

fn any_notation(edit rng: random.Rng, separator: Separator) -> Notation {
  places = rng.below(if rng.chance(0.7) { 4 } else { 10 })
  form = if rng.chance(0.7) { Form.number } else { Form.all[1 + rng.below(4)] }
  has_comma = separator.allows_decimal_comma() and rng.chance(0.5)
  Notation {
    places,
    min_places: if rng.chance(0.5) { places } else { rng.below(places + 1) },
    step: [1, 1, 2, 5, 40, 125][rng.below(6)],
    spelling: Spelling { is_quoted: rng.chance(0.3), has_comma, form },
    role: Role.all[rng.between(Int(form.is_dated), 2)],
    marker: if rng.chance(0.2) { some(0) } else { none },
  }
}

// Brings any ticks within the years that a time can have.
fn put_time(clock: Notation, time: Time, edit log: List<u8>) {
  end = times.end_ticks
    / if clock.spelling.form.is_dated { 10.pow(9 - clock.in_ticks().places) } else { 1 }
  times.write(clock, Time { ..time, ticks: time.ticks.floor_mod(end) }, edit log) catch _ {
    panic("it's in range")
  }
}

const odd_cells: List<Text> = [
  "",
  "",
  "NaN",
  "-0",
  "007",
  "1.",
  "no signal",
  `"`,
  `""`,
  `"7"`,
  "1,5",
  "2026-02-30T06:00:00Z",
  "a,b;c",
  "the sensor is unplugged",
]

// Fills each empty cell with a 1.
pub fn without_dropouts(log: [u8]) -> List<u8> {
  log.lines().flat_map(line => {
    cells = line.split(',').map(cell => if cell.is_empty() { copy "1".bytes } else { copy cell })
    cells.join(",") + "\n".bytes
  })
}

pub fn grid_of(layout: Layout, log: [u8]) -> Grid {
  sheet = layout.parse(log)
  Grid.of(sheet.rows, sheet.columns)
}

pub fn guessed_grid(log: [u8]) -> Grid { grid_of(guess_layout(log), log) }

// Reads a log or a packed file that's in memory.
pub fn read(bytes: [u8], span: Span) -> List<u8> { copy bytes[span.start..span.end] }

pub fn planned(log: [u8]) -> Packer { Packer.plan(log.size, span => read(log, span)) }

pub fn written(plan: Packer, log: [u8], may_have_changed: Bool = false) -> Output<List<u8>> {
  plan.write(
    span => read(log, span),
    () => may_have_changed,
    List<u8>(),
    (edit to, bytes) => to.extend(bytes),
  )
}

pub fn packed(log: [u8]) -> List<u8> { written(planned(log), log).sink }

// A `wild` log with a remark, a header and a last line that's cut off, and its file.
pub fn packed_wild(seed: Int, rows: Size, block_size: Size) -> (List<u8>, List<u8>) {
  var rng = random.new(seed)
  log = concat(["# truck 17\na,b,c\n", wild(edit rng, rows), "1,2"])
  predictors = List.filled_by(3, _ => wild_predictor(edit rng))
  (log, plain.file_of(plain.archive_of(log, wild_layout(), predictors, block_size)))
}
