import ./logs { packed_wild }
import ./plain

// Both of its columns have anchors.
fn packed_times() -> List<u8> {
  logs.packed("""
    "2026-03-29 01:59:59,8+01:00"; 1774745999800000000
    "2026-03-29 01:59:59,9+01:00"; 1774745999900000000
    "2026-03-29 03:00:00+02:00"; 417

    """)
}

fn unpacked(file: [u8]) -> List<u8> { plain.log_of(decode(file)) }

fn with_checksum(body: [u8]) -> List<u8> { concat([body, crc.crc32(0, body).le_bytes()]) }

test "a small file, worked by hand" {
  code = Code.of([2048, 1024]) else panic("they fit")
  term = Term { source: Source { channel: 0, input: :last_change }, weight: -3 }
  predictor = Predictor {
    channels: [ChannelModel { formula: Formula { terms: [term], bias: 1, shift: 2 }, code }],
  }

  layout = Layout { notations: [Notation { places: 1, min_places: 1, step: 5 }], has_crlf: false }
  file = plain.file_of(plain.archive_of("v\n1.5\n1.0\n!", layout, [predictor]))

  // The errors are 0 and -1. Each makes one state grow from 2^32, by 1 bit and by 2.
  expected = concat([
    "TRPK",
    [2, 0, 1, 1, 1, 5],                             // The version and the layout.
    [1, 2, 2, 1, 1, 5, 2, 0x80, 0x10, 0x80, 0x08],  // One predictor.
    [1, 11, 3],                                     // One block, of 11 bytes and 3 rows.
    [1, 6, 1, 0, 1, 2, 'v'],                        // The origin is 3, and the header is a dropout.
    [1, 3, 1, '!'],                                 // One aside.
    [1, 0],                                         // One stretch.
    [16],
    u64(1 << 33).le_bytes(),
    u64((1 << 34) + 2048).le_bytes(),
  ])

  expect file == with_checksum(expected)
  expect unpacked(file) == "v\n1.5\n1.0\n!".bytes
}

test "a marker follows its column's step, and makes the file version 3" {
  clock = Notation { step: 100, role: :clock, marker: -1 }
  layout = Layout { notations: [clock, Notation {}], has_crlf: false }
  start = encode_start(Head { layout, predictors: [], block_count: 0 })
  expect start == concat(["TRPK", [3, 0, 2], [0xca, 0x08, 0, 100, 1], [0, 0, 1], [0, 0]])
  expect decode(with_checksum(start)).layout == layout
}

test "reading undoes writing" (seed: Int, rows: u8, block_size: u16) {
  (log, file) = packed_wild(seed, Int(rows) % 40, Int(block_size) + 20)
  expect unpacked(file) == log
}

test "each stretch takes 13 bits, and each page one" {
  starts = [0, 1, 255, 256, 800, 1023, 1024]
  stretches = List.filled_by(7, i => Stretch {
    start: starts[i],
    end: starts.get(i + 1) else 1025,
    predictor: u8(15 - i),
  })

  bits = switch_bits(stretches, 1025)
  expect 8 * bits.size == 7 * 13 + 5
  var input = cursor.new(bits)
  expect read_stretches(edit input, 1025, 16) == stretches and input.is_at_end()
}

test "a file with a flipped bit, or that's cut short or extended, is refused" {
  (_, file) = packed_wild(1, 8, 1000)
  for at in 0..file.size {
    expect decode(file[..at]) fails _
    for bit in 0..8 {
      var damaged = copy file
      damaged[at] ^= u8(1) << bit
      expect decode(damaged) fails _
    }
  }

  expect decode(file + [0]) fails :bad_checksum
  expect decode(with_checksum(file)) fails :malformed
  expect decode("speed,rpm\n") fails :not_packed
  expect decode(with_checksum(concat(["TRPK", [each(0, 4)]]))) fails :other_version
}

test "a forged file with the right checksum is refused, or gives a log of the size that it states" {
  file = if each(false, true) { packed_times() } else { packed_wild(each(1, 2), 8, 100).1 }
  ones = List.filled(8, u8(255))
  numbers: List<List<u8>> = [[0], [1], [3], [127], [255, 255, 63], ones + [127], ones + [255, 1]]
  for at in 5..file.size - 4 {
    for number in numbers {
      forged = with_checksum(concat([file[..at], number, file[at + 1..file.size - 4]]))
      log = unpacked(forged) catch _ { continue }
      expect log.size == decode(forged).blocks.sum(block => block.text_size)
    }
  }
}

test "an anchor counts from the nearer of the two before it, and has to be within the rows" {
  anchors = [(0, 1000, 61), (5, 3, 0), (6, 1002, 61)].map(((row, ticks, zone)) => Anchor {
    row,
    time: Time { ticks, zone },
  })

  var bytes = List<u8>()
  put_anchors(edit bytes, anchors[..])
  expect bytes == [3, 2, 0xd0, 0x0f, 61, 17, 6, 1, 4]

  var input = cursor.new(bytes)
  if each(true, false) {
    expect read_anchors(edit input, 7) == anchors
  } else {
    expect read_anchors(edit input, 6) fails Invalid {}
  }
}

test "a dropout keeps the start of the last one's text, but can't outgrow its block" {
  texts = ["10:00:09", "10:00:10", "10:00", "", "NaN", "NaN"]
  dropouts = List.filled_by(6, i => Dropout { start: i, end: i + 1, text: copy texts[i].bytes })
  var bytes = List<u8>()
  put_column(edit bytes, Column { dropouts })
  expect bytes.contains(concat([[5, 6], "10", [0, 1, 1, 5]]))

  var input = cursor.new(bytes), room: Size = each(27, 26)
  if room == 27 {
    expect read_column(edit input, 6, edit room) == Column { dropouts }
  } else {
    expect read_column(edit input, 6, edit room) fails Invalid {}
  }
}
