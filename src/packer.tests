import random
import tasks
import time
import ./logs { rising_by }
import ./plain
import ./sheet { Sheet }
import ./unpacker { Unpacker }

fn pack(log: [u8]) -> List<u8> { logs.packed(log) }

fn unpacked(file: [u8]) -> List<u8> {
  unpacker = Unpacker.open(file.size, span => logs.read(file, span))
  unpacker.spans.flat_map(span => unpacker.text_of(file[span.start..span.end]))
}

fn written(plan: Packer, log: [u8]) -> (List<u8>, Size) {
  output = logs.written(plan, log, may_have_changed: true)
  (output.sink, output.size)
}

fn wild_plan(log: [u8], predictors: [Predictor], block_size: Size) -> Packer {
  Packer.of(log.size, span => logs.read(log, span), logs.wild_layout(), predictors, block_size)
}

test "it writes the plain version's file, wherever blocks end and predictors are first used" (
  seed: Int,
  size: u8,
  count: u8,
) {
  var rng = random.new(seed)
  log = logs.wild(edit rng, 40)
  predictors = List.filled_by(1 + Int(count) % 6, _ => logs.wild_predictor(edit rng))
  file = plain.file_of(plain.archive_of(log, logs.wild_layout(), predictors, Int(size) + 30))
  expect written(wild_plan(log, predictors, Int(size) + 30), log) == (file, file.size)
}

test "blocks end where the plain version's do, however far back the last line ends" {
  var rng = random.new(1)
  log = concat([
    "1,2,3\n",
    "7".repeat(each(480, 481, 482, 993, 994, 995, 2500)),
    "\n4,5,6\n".repeat(200),
  ])
  long = concat([log[..6], "\n".repeat(481), log[6..]])
  predictors = [logs.wild_predictor(edit rng)]
  for text in [log, long] {
    expect written(wild_plan(text, predictors, 1000), text).0
      == plain.file_of(plain.archive_of(text, logs.wild_layout(), predictors, 1000))
  }
}

test "a log that changes between two reads is refused" {
  var rng = random.new(1)
  plan = wild_plan("1,2,3\n", [logs.wild_predictor(edit rng)], 1000)
  expect written(plan, "1,2,4\n") fails LogChanged {}
}

// Each digit gives 12 bytes, in which every channel rises by that much.
fn rising_log(digits: [Int]) -> List<u8> {
  digits.map(digit => "0,0,0\n{digit},{digit},{digit}\n").join("").into_bytes()
}

test "predictors are kept and numbered as in the plain version, however late they're first used" (
  seed: Int,
) {
  var rng = random.new(seed), rises = List.filled(60, 0)
  for _ in 0..rng.below(6) { rises[rng.below(rises.size)] = rng.below(5) }
  log = rising_log(rises)
  predictors = [3, 0, 4, 1, 2].map(rise => rising_by(i32(rise)))
  block_size = [12, 24, 60][rng.below(3)]
  expect written(wild_plan(log, predictors, block_size), log).0
    == plain.file_of(plain.archive_of(log, logs.wild_layout(), predictors, block_size))
}

test "a change to any block that decided the predictors is refused, even a late one" {
  rises = List.filled_by(60, at => Int(at == 40))
  plan = wild_plan(rising_log(rises), [0, 1, 2].map(rise => rising_by(i32(rise))), 12)
  var changed = copy rises
  at = each(0..60)
  changed[at] = (changed[at] + each(1, 2)) % 3
  expect written(plan, rising_log(changed)) fails LogChanged {}
}

test "the check of a surveyed block notices that it lacks the predictor that was found there" {
  log = rising_log(List.filled_by(60, at => Int(at == 40)))
  numbering = wild_plan(log, [rising_by(0), rising_by(1)], 12).ahead.numbering
  (first, second) =
    (Stretch { start: 0, end: 1, predictor: 0 }, Stretch { start: 1, end: 2, predictor: 1 })
  expect numbering.has_first_uses(40, [first, second]) and numbering.has_first_uses(41, [first])
  expect not numbering.has_first_uses(40, [first])
}

test "a long log packs in little memory, whatever fills it and wherever a predictor is first used" {
  rows = 60_000
  parked_rows = each(0, rows / 4, rows / 2, rows - 10, rows)
  filling = each("readings", "dates", "asides")
  var rng = random.new(1), log = List<u8>()
  for row in 0..rows {
    level = max(row - parked_rows + 1, 0)
    log.extend(match filling {
      "readings" => "{rng.below(1 << 30)},{level},{level}\n"
      "dates" => "2027-01-09T{row},{level},{level}\n"
      else => "# a remark\n0,{level},{level}\n"
    })
  }

  // The file is only counted, since it would take more than the limit.
  predictors = [rising_by(1), rising_by(0)]
  size = tasks.isolated(limits: tasks.Limits { memory: 512 << 10 }, () => {
    plan = wild_plan(log, predictors, 1000)
    plan.write(span => logs.read(log, span), () => true, 0, (edit _, _) => {}).size
  })

  expect size == plain.file_of(plain.archive_of(log, logs.wild_layout(), predictors, 1000)).size
}

test "a drive comes back exactly, from a tenth of its size" {
  log = logs.drive(3000, each(1, 2))
  file = pack(log)
  expect unpacked(file) == log
  expect 10 * file.size < log.size
}

test "any bytes come back" (log: List<u8>) { expect unpacked(pack(log)) == log }

test "wild readings come back" (seed: Int, rows: u8) {
  var rng = random.new(seed)
  log = logs.wild(edit rng, Int(rows) % 50)
  expect unpacked(pack(log)) == log
}

test "odd logs come back" {
  log = each(
    "",
    "\n",
    "speed,rpm\n",
    ",,,\n,,,\n",
    "speed,rpm\r\n1.5,NaN\r\n-0.0,600\n2.5,60",
    "0\n2147483647\n-2147483648\n999999999999999999\n-999999999999999999\n",
    "2027-01-09T10:00:00Z,\"a,b\",7\n2027-01-09T10:00:01Z,\"a,b\",8\n",
  )

  expect unpacked(pack(log)) == log.bytes
}

test "the check of each block notices a different, shorter or longer log, or other switches" {
  plan = Packer.plan(4, _ => copy "1,2\n".bytes)
  bytes = plan.piece(0, "1,2\n").bytes
  stretches = [Stretch { start: 0, end: 1, predictor: 0 }]
  expect plan.reads_back(bytes, stretches, "1,2\n")
  expect not plan.reads_back(bytes, stretches, each("1,3\n", "1,2", "1,2\n\n", ""))
  expect not plan.reads_back(bytes[1..], stretches, "1,2\n")
    and not plan.reads_back(bytes + [0], stretches, "1,2\n")
  expect not plan.reads_back(bytes, [Stretch { start: 0, end: 1, predictor: 1 }], "1,2\n")
}

test "the check of the start notices another count, layout or predictor" {
  plan = Packer.plan(4, _ => copy "1,2\n".bytes)
  packed = file_format.decode(pack("1,2\n"))
  head = Head { layout: packed.layout, predictors: packed.predictors, block_count: 1 }
  expect read_back(plan.start, head) is not none
    and read_back(plan.start, Head { ..head, block_count: 2 }) is none
  expect read_back(plan.start[1..], head) is none and read_back(plan.start + [0], head) is none

  var other = copy head
  if each(false, true) {
    other.layout.has_crlf = true
  } else {
    other.predictors[0].channels[1].formula.bias += 1
  }

  expect read_back(plan.start, other) is none
}

fn small_sample(log: [u8]) -> List<u8> { sample_of(log.size, span => logs.read(log, span), 4, 13) }

test "a long log's sample is whole lines from all through it" {
  log = List.filled_by(100, n => "{100 + n}\n").join("")
  expect small_sample(log) == "101\n102\n126\n127\n151\n152\n176\n177\n".bytes
  expect small_sample("x".repeat(100)).is_empty()
}

// A drive whose times are dated, as a spreadsheet would export it.
fn exported(log: [u8]) -> List<u8> {
  log.lines()[1..].flat_map(line => {
    (seconds, some(rest)) = line.cut(',') else panic("it has five cells")
    tenths = seconds.replace(".", "").to_int() else panic("it's a number")
    dated = time.format_ms(Moment.from_ms(1_772_431_200_000 + 100 * tenths))
    concat([dated, ";", rest.replace(",", ";"), "\n"]).replace(".", ",")
  })
}

// The textbook Viterbi algorithm, which tries every pair of predictors at every row.
fn least_price(sheet: Sheet, predictors: [Predictor]) -> Int {
  var totals = predictors.map(_ => 13 * 1024)
  for row in 0..sheet.rows {
    totals = List.filled_by(predictors.size, to => {
      arrivals = List.filled_by(
        predictors.size,
        from => totals[from] + if from == to { 0 } else { 13 * 1024 },
      )
      (arrivals.min() else panic("there's a predictor"))
        + plain.row_price(sheet, predictors[to], row)
    })
  }

  totals.min() else panic("there's a predictor")
}

test "the switches in a file are the cheapest for the predictors in it, and use them all" {
  drive = logs.drive(5000, each(1, 2))
  log = if each(false, true) { exported(drive) } else { drive }
  packed = file_format.decode(pack(log))
  sheet = packed.layout.parse(log)
  var price = 0, used = Set<u8>()
  for stretch in packed.blocks[0].stretches {
    used.add(stretch.predictor)
    price += 13 * 1024
    for row in stretch.start..stretch.end {
      price += plain.row_price(sheet, packed.predictors[stretch.predictor], row)
    }
  }

  expect price == least_price(sheet, packed.predictors)
  expect used.size == packed.predictors.size and used.size > 2
}

test "a plain log is at most 1% or 100 bytes larger than in the first release" {
  var rng = random.new(1)
  files = [logs.drive(700, 3), logs.drive(6000, 4), logs.wild(edit rng, 900)].map(log => pack(log))
  for at, size in [1756, 9092, 8935] { expect files[at].size <= size + max(size / 100, 100) }
}

test "a log comes back in any layout" (seed: Int, rows: u8) {
  var rng = random.new(seed)
  (_, log) = logs.varied(edit rng, Int(rows) % 40)
  expect unpacked(pack(log)) == log
}
