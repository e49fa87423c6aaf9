import ./guessing { guess_layout }
import ./plain

fn parsed(text: Str) -> Sheet { guess_layout(text).parse(text) }

test "a header and dropouts hold the level, and keep their text" {
  sheet = parsed("speed,rpm\n7.5,600\n,601\n,NaN\n7.7,603\n")
  expect sheet.rows == 5 and sheet.asides.is_empty()
  expect sheet.columns.map(column => column.levels)
    == [[75, 75, 75, 75, 77], [600, 600, 601, 601, 603]]
  expect sheet.columns[0].dropouts
    == [Dropout { start: 0, end: 1, text: "speed".bytes }, Dropout { start: 2, end: 4, text: [] }]
}

test "comments, short lines and a last line that was cut off are asides" {
  sheet = parsed("# truck 17\r\n\r\n1,2\r\n3\r\n4,5\r\n6,7")
  expect sheet.rows == 2
  expect sheet.asides.map(aside => (aside.row, aside.text.utf8_lossy()))
    == [(0, "# truck 17\r\n\r\n"), (1, "3\r\n"), (2, "6,7")]
}

test "a reading can be large, but one that's 2^31 from the first is text, or else an anchor" {
  text = "1800000000000\n1802147483647\n1802147483648\n1797852516352\n1797852516351\n"
  (sensor, clock) = (Layout { notations: [Notation {}], has_crlf: false }, guess_layout(text))
  expect sensor.parse(text).columns[0].dropouts.map(dropout => dropout.start) == [2, 4]
  expect clock.parse(text).columns[0].anchors.map(anchor => anchor.row) == [2, 3]
  for layout in [sensor, clock] { expect plain.print(layout, layout.parse(text)) == text.bytes }
}

test "the widest row, and one that's wider" {
  expect parsed("1,".repeat(31) + "1\n").rows == 1
  expect parsed("1,".repeat(32) + "1\n").rows == 0
}

table Piece | text: Str {
  zero      | "0"
  seven     | "7"
  large     | "999999999"
  point     | "."
  minus     | "-"
  comma     | ","
  semicolon | ";"
  space     | " "
  tab       | "\t"
  quote     | `"`
  lf        | "\n"
  crlf      | "\r\n"
  word      | "NaN"
}

test "printing undoes parsing, even by another text's layout" (
  pieces: List<Piece>,
  others: List<Piece>,
) {
  text = pieces.map(piece => piece.text).join("")
  layout = guess_layout(each(copy text, others.map(piece => piece.text).join("")))
  expect plain.print(layout, layout.parse(text)) == text.bytes
}
