// Returns each cell's level, or none if it's unusual. Digits come before it, as they may in a log.
fn read(cells: [Str], notation: Notation, is_long: Bool) -> List<i32?> {
  var tile = CellTile {}
  for row, cell in cells {
    last = concat(["9".repeat(16), ",", cell]).last_items(16).list()
    tile.high[row] = last.load_le64(0)
    tile.low.store_le64(8 * row, last.load_le64(8))
    tile.sizes[row] = u16(cell.size)
  }

  if is_long {
    tile.read_long(cells.size, notation, 0)
  } else {
    tile.read_short(cells.size, notation)
  }

  List.filled_by(cells.size, row => if tile.is_unusual[row] == 0 { tile.levels[row] } else { none })
}

// Marking every cell as unusual would give the right sheet, slowly.
test "usual cells are read in vectors" {
  is_long = each(false, true)
  cents = Notation { places: 2, min_places: 2, step: 5 }
  expect read(["0.00", "0.05", "12.30", "99999.95"], cents, is_long) == [0, 1, 246, 1_999_999]
  expect read(["0", "7", "99999999"], Notation {}, is_long) == [0, 7, 99_999_999]
  expect read(["-0.05", "-12345678.90", "100000.00"], cents, true) == [-1, -246_913_578, 2_000_000]
}

test "other cells are marked" {
  cells = ["", ".05", "0.01", "00.05", "0.5", "5", "1,05", "1/05", "-0.00", "--1.05", "NaN", "1.0:"]
  notation = Notation { places: 2, min_places: 2, step: 5 }
  expect read(cells, notation, each(false, true)).all(level => level is none)
}
