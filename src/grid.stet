// A sheet's levels and changes, laid out so that any source of a formula is a fixed offset from the
// row. Before the first row, each channel stands still at its origin.
import ./predictor { Formula, Source, max_lag }
import ./sheet { Column }

pub type Grid {
  pub readonly rows: Size,
  pub readonly channels: Size,
  cells: List<i32>,      // For each channel, a plane of changes and then a plane of levels.
  presence: List<Bool>,  // For each channel, whether each row has a reading.
}

// Makes a grid that has the columns' origins and dropouts, and none of their levels yet.
fn Grid.blank(rows: Size, columns: [Column]) -> Grid {
  var grid = Grid {
    rows,
    channels: columns.size,
    cells: List.filled(2 * columns.size * (max_lag + rows), i32(0)),
    presence: List.filled(columns.size * rows, true),
  }

  for channel, column in columns {
    before_first_row = grid.levels_at(channel) - 1
    grid.cells[before_first_row] = i32.wrap(column.base())
    for dropout in column.dropouts {
      grid.presence[channel * rows..][dropout.start..dropout.end].fill(false)
    }
  }

  grid
}

pub simd fn Grid.of(rows: Size, columns: [Column]) -> Grid {
  var grid = Grid.blank(rows, columns)
  for channel, column in columns {
    (changes_at, levels_at) = (grid.changes_at(channel), grid.levels_at(channel))
    grid.cells[levels_at..levels_at + rows].copy_from(column.levels)
    subtract_neighbors(column.levels, edit grid.cells[changes_at..changes_at + rows])
  }

  grid
}

// The first level is always the origin, so the first change stays 0.
inline fn subtract_neighbors(levels: [i32], edit changes: [i32]) {
  require changes.size == levels.size

  for row in 1..levels.size { changes[row] = levels[row] -% levels[row - 1] }
}

inline fn Grid.changes_at(self, channel: Int) -> Int { 2 * channel * (max_lag + @rows) + max_lag }
inline fn Grid.levels_at(self, channel: Int) -> Int { @changes_at(channel) + max_lag + @rows }

inline fn Grid.source_at(self, source: Source) -> Int {
  plane = if source.input is :last_level {
    @levels_at(source.channel)
  } else {
    @changes_at(source.channel)
  }

  plane - source.input.lag
}

// What the source holds for each row.
pub inline fn Grid.values(self, source: Source) -> [i32] { @cells[@source_at(source)..][..@rows] }
pub inline fn Grid.changes(self, channel: Int) -> [i32] { @cells[@changes_at(channel)..][..@rows] }

pub inline fn Grid.has_reading(self, channel: Int) -> [Bool] {
  @presence[channel * @rows..][..@rows]
}

// Fills `errors` with how far off the formula is, for the rows from `start` on.
pub simd fn Grid.find_errors(
  self,
  formula: Formula,
  channel: Int,
  start: Size,
  edit errors: [i32],
) {
  errors.fill(formula.bias)
  for term in formula.terms {
    values = @values(term.source)[start..][..errors.size]
    for i in 0..errors.size { errors[i] = errors[i] +% term.weight *% values[i] }
  }

  changes = @changes(channel)[start..][..errors.size]
  for i in 0..errors.size { errors[i] = changes[i] -% (errors[i] >> formula.shift) }
}
