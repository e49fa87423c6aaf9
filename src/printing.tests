import random
import ./guessing { guess_layout }
import ./logs
import ./plain
import ./spelling { Spelling }

fn expect_plain_text(seed: Int, rows: Size) {
  var rng = random.new(seed)
  (layout, log) = logs.varied(edit rng, rows)
  sheet = layout.parse(log)
  expect print(layout, sheet, log.size) == log and plain.print(layout, sheet) == log
}

test "it prints what the plain version does" (seed: Int, rows: u8) {
  expect_plain_text(seed, Int(rows) % 40)
}

test "it prints what the plain version does, at the edges of a tile" {
  expect_plain_text(each(0..30), each(255, 256, 257, 600))
}

test "numbers come back on each side of every power of ten" {
  places = each(0, 1, 5, 6, 7)
  spelling = Spelling { is_quoted: each(false, true) }
  notation = Notation { places, min_places: each(0, places), spelling }
  layout = Layout { notations: [notation], has_crlf: each(false, true) }
  for digits in 0..18 {
    for (from, to) in [(-2, -1), (-1, 0), (0, 1)] {
      for sign in [1, -1] {
        var log = List<u8>()
        for nudge in [from, to] {
          notation.write(sign * (10.pow(digits) + nudge), edit log)
          log.extend(layout.line_end())
        }

        expect print(layout, layout.parse(log), log.size) == log
      }
    }
  }
}

test "every group of four digits is spelled" {
  for n in 0..10_000 {
    expect (four_digits(u32(n)) | u32.wrap(zeros)).le_bytes()[..] == n.zero_pad(4).bytes
  }
}

test "printing fails if the text isn't the size that's expected" {
  layout = guess_layout("1\n2\n")
  expect print(layout, layout.parse("1\n2\n"), each(0, 3, 5)) fails WrongSize {}
}
