import random
import ./headings
import ./logs { rising_by }
import ./plain

fn table_of(log: [u8], block_size: Size = 1000) -> List<Text> {
  layout = logs.wild_layout()
  blocks = plain.archive_of(log, layout, [rising_by(0)], block_size).blocks
  var census = Census.new(3)
  for block in blocks { census.add(block) }
  names =
    headings.names_in(copy blocks.first()?.outline else layout.empty_sheet(), layout.notations)
  census.finish(layout.notations, names).lines()[1..].map(line => copy line)
}

test "cells are counted by how they were packed, and other lines as text in every column" {
  log = "a,b,c\n1,,N\n2,\"\",N\n# off\n\n3,NaN,\n007,4,D\n5,6,7"
  expect table_of(log, each(1000, 16)) == ["a,number,3,0,5", "b,number,1,2,5", "c,text,0,1,7"]
}

test "a name loses the quotes around it, and is quoted as CSV needs" {
  expect table_of(`"rpm",12" wheel,""` + "\n")
    == ["rpm,text,0,0,1", `"12"" wheel",text,0,0,1`, "column3,text,0,1,0"]
}

test "a line that's too long for a block is one line of text, even if its end looks like a row" {
  log = "1,2,3\n" + "#".repeat(each(19, 20, 21, 40)) + each("1,2,3\n", ",,\n", "\n", "")
  expect table_of(log, 20) == [1, 2, 3].map(n => "column{n},number,1,0,1")
}

test "the counts are those of the log's own lines and cells, wherever its blocks end" (
  seed: Int,
  size: u8,
) {
  var rng = random.new(seed), log = List<u8>()
  for _ in 0..rng.below(40) {
    cells = List.filled_by([3, 3, 3, 1, 4][rng.below(5)], _ => ["", "7", "x", `""`][rng.below(4)])
    log.extend(concat([cells.join(","), "\n"]))
  }

  log.truncate(rng.below(2 * log.size + 1))
  rows = log[..(log.find_last('\n') else -1) + 1].lines()
    .map(line => line.split(',').list())
    .filter(cells => cells.size == 3)
  for channel, line in table_of(log, Int(size) + 12) {
    readings = rows.count(cells => cells[channel] == "7".bytes)
    empty = rows.count(cells => cells[channel].trim_chars("\"").is_empty())
    expect line.ends_with(",{readings},{empty},{log.lines().size - readings - empty}")
  }
}
