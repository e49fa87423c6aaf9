import ./ans
import ./archive { Archive }
import ./block { Block }
import ./logs { packed_wild }
import ./plain

fn opened(file: [u8], window_bytes: Size) -> Unpacker {
  Unpacker.open(file.size, span => logs.read(file, span), window_bytes)
}

test "a log comes back through a window of any size" (seed: Int, block_size: u8, window: u8) {
  (log, file) = packed_wild(seed, 30, Int(block_size) + 20)
  unpacker = opened(file, Int(window) + 1)
  expect unpacker.spans.flat_map(span => unpacker.text_of(file[span.start..span.end])) == log
}

fn expect_written_in_order(unpacker: Unpacker, file: [u8], log: [u8]) {
  output =
    unpacker.write(span => logs.read(file, span), List<u8>(), (edit to, text) => to.extend(text))
  var printed = List<u8>()
  _ = unpacker.write_in_batches(span => logs.read(file, span), text => printed.extend(text))
  expect output.sink == log and printed == log
}

test "many blocks are written in order, by either way" {
  (log, file) = packed_wild(1, 40, 30)
  unpacker = opened(file, 64)
  expect unpacker.spans.size > 20
  expect_written_in_order(unpacker, file, log)
}

test "blocks are written in order, however the cores take turns" {
  log = "a\nb\nc\nd\n"
  file = plain.file_of(Archive {
    layout: logs.wild_layout(),
    predictors: [],
    blocks: log.lines().map(line => aside_block("{line}\n")),
  })

  unpacker = opened(file, 64)
  simulate(only: [], () => expect_written_in_order(unpacker, file, log))
}

// A block with no rows, which is quick to make.
fn aside_block(text: Str) -> Block {
  Block {
    text_size: text.size,
    outline: logs.wild_layout().parse(text),
    stretches: [],
    errors: ans.Writer.new().finish(),
  }
}

fn expect_plain_refusal(file: [u8]) {
  var refusal: Refusal? = none, plain_refusal: Refusal? = none
  _ = opened(file, 64) catch e { refusal = e }
  _ = file_format.decode(file) catch e { plain_refusal = e }
  expect refusal == plain_refusal
}

test "a file that's cut, extended, damaged or forged is refused as the plain version would" {
  (_, file) = packed_wild(1, 8, 100)
  body = file[..file.size - 4]
  flipped = each(u8(1), u8(0x80))
  for at in 0..body.size {
    changed = concat([body[..at], [body[at] ^ flipped], body[at + 1..]])
    expect_plain_refusal(concat([changed, file[body.size..]]))
    for forged in [changed, copy body[..at], concat([body, body[..at]])] {
      expect_plain_refusal(concat([forged, crc.crc32(0, forged).le_bytes()]))
    }

    expect_plain_refusal(file[..at])
  }
}

test "a read that comes up short is refused, and not tried for ever" {
  (_, file) = packed_wild(1, 8, 100)
  expect Unpacker.open(file.size, span => {
    copy file[span.start..if span.start == signature_size { signature_size + 1 } else { span.end }]
  }) fails Refusal.bad_checksum
}

// The last release that wrote version 1 packed these.
const version1_drive: [u8] = embed "../test/version1/drive.trk"
const version1_oddities: [u8] = embed "../test/version1/odd.trk"

// Its third and fourth counts are as far from the first as a reading could be, on either side.
const oddities = [
  "# truck 17",
  `time,ms,"gear",temp`,
  `2026-03-02T06:00:00.100Z,1772431200100,"N",-1.5`,
  `2026-03-02T06:00:00.200Z,1772431200200,"N",-1`,
  `2026-03-02T06:00:00.300Z,1770283716453,"D",`,
  `2026-03-02T06:00:00.400Z,1774578683747,"",0.25`,
  "1;2",
  `2026-03-02T06:00:00.500Z,0,"D",NaN`,
  "2026",
].join("\r\n")

// The last release that wrote only version 2 packed these.
const version2_drive: [u8] = embed "../test/version2/drive.trk"
const version2_times: [u8] = embed "../test/version2/times.trk"

// Dates with a change of offset, a count with markers, longitudes with a stray, and nanoseconds.
fn times_row(n: Int) -> Text {
  (hour, offset) = if n < 20 { (1, 1) } else { (3, 2) }
  count = if n % 4 == 0 { 0 } else { 1_772_431_200_000 + 100 * n }
  longitude = match n {
    4 => "219,4967295"
    0..=17 => "-0,{(3000 - 50 * n).zero_pad(7)}"
    else => "0,{(199 * n).zero_pad(7)}"
  }

  date = "2026-03-29T0{hour}:00:{n.zero_pad(2)}.5+0{offset}:00"
  "{date};{count};\"{longitude}\";{1_772_431_200_000_000_417 + n * 100_000_001}\n"
}

test "files from earlier releases still unpack" {
  times = List.filled_by(40, times_row).join("")
  expect_written_in_order(opened(version2_times, 64), version2_times, times)
  expect_written_in_order(opened(version2_drive, 64), version2_drive, logs.drive(700, 3))
  expect_written_in_order(opened(version1_drive, 64), version1_drive, logs.drive(700, 3))
  expect_written_in_order(opened(version1_oddities, 64), version1_oddities, oddities)
}
