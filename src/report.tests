import ./archive { Archive }
import ./error_code { Code }
import ./headings
import ./plain
import ./predictor { ChannelModel, Predictor, Term }
import ./sheet { Layout }
import ./spelling { Spelling }

// The speed rises by 0.1 in each row, and the engine by this much for each step of the speed.
fn gear(ratio: i32) -> Predictor {
  code = Code.of([4095]) else panic("it fits")
  terms: List<Term> = [
    Term { source: Source { channel: 0, input: :change }, weight: 2 * ratio + 1 },
    Term { source: Source { channel: 0, input: :last_change }, weight: -1 },
  ]

  Predictor {
    channels: [
      ChannelModel { formula: Formula { bias: 1 }, code },
      ChannelModel { formula: Formula { terms, shift: 1 }, code },
    ],
  }
}

fn two_gears(header: Str, block_size: Size) -> Archive {
  log = "{header}\n0.1,10\n0.2,15\n0.3,20\n# up\n# shift\n0.4,23\n0.5,26\n0.6,29\n0.7,32\n"
  layout = Layout {
    notations: [Notation { places: 1, min_places: 1 }, Notation {}],
    has_crlf: false,
  }

  plain.archive_of(log, layout, [gear(5), gear(3)], block_size)
}

fn names_of(packed: Archive) -> List<Text> {
  headings.names_in(packed.blocks[0].outline, packed.layout.notations)
}

fn predictors(packed: Archive) -> Text {
  head = Head {
    layout: packed.layout,
    predictors: packed.predictors,
    block_count: packed.blocks.size,
  }

  var summary = Summary.new()
  for block in packed.blocks { summary.add(block) }
  summary.predictors(head, names_of(packed))
}

test "predictors are shown in the log's units" {
  expect predictors(two_gears("speed,rpm", 1000)) == """
    8 rows, 2 predictors, 2 stretches

    predictor 1: 4 rows in 1 stretch
      d(speed) ~ constant
      d(rpm) ~ 55.000 d(speed) - 5.000 d(speed)[-1]

    predictor 2: 4 rows in 1 stretch
      d(speed) ~ constant
      d(rpm) ~ 35.000 d(speed) - 5.000 d(speed)[-1]

    """
}

test "dated times are counted in seconds" {
  tenths = Notation {
    places: 3,
    min_places: 3,
    step: 100,
    spelling: Spelling { form: :t_date },
    role: :fine_clock,
  }

  layout = Layout { notations: [tenths, Notation {}], has_crlf: false }
  packed = plain.archive_of("time,km\n2026-03-02T06:00:00.100,10\n", layout, [gear(5)])
  expect predictors(packed).contains("d(km) ~ 55.000 d(time) - 5.000 d(time)[-1]")
}

test "counts add up across blocks, and headings come from the first" {
  packed = two_gears("speed,rpm", 44)
  expect packed.blocks.size > 1 and predictors(packed) == predictors(two_gears("speed,rpm", 1000))
}

test "a heading that's missing or unsafe to print is replaced" {
  expect names_of(two_gears(",\u{1b}[2J", 1000)) == ["column1", "column2"]
}

test "a heading loses the quotes around it, and a byte-order mark" {
  header = each("", "\u{feff}") + each(`"speed","rpm"`, "speed,rpm")
  expect names_of(two_gears(header, 1000)) == ["speed", "rpm"]
}

test "switches are given by line, across asides and blocks" {
  var text = copy switches_header, lines = 0
  for block in two_gears("speed,rpm", each(1000, 36, 44)).blocks {
    text.add(switches(block, edit lines))
  }

  expect text == "line,predictor\n1,1\n7,2\n"
}
