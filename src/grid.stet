// A sheet's levels and changes, laid out so that any source of a formula is a fixed offset from the
// row. Before the first row, each channel stands still at its origin.
import ./predictor { Formula, Predictor, Shift, Source, max_lag, max_terms }
import ./sheet { Column }
import ./switches { Stretch }

pub type Grid {
  pub readonly rows: Size,
  pub readonly channels: Size,
  cells: List<i32>,      // For each channel, a plane of changes and then a plane of levels.
  presence: List<Bool>,  // For each channel, whether each row has a reading.
}

// Makes a grid that has the columns' origins and dropouts, and none of their levels yet.
pub fn Grid.blank(rows: Size, columns: [Column]) -> Grid {
  var grid = Grid {
    rows,
    channels: columns.size,
    cells: List.filled(2 * columns.size * (max_lag + rows), i32(0)),
    presence: List.filled(columns.size * rows, true),
  }

  for channel, column in columns {
    before_first_row = grid.levels_at(channel) - 1
    grid.cells[before_first_row] = i32.wrap(column.base())
    for dropout in column.dropouts {
      grid.presence[channel * rows..][dropout.start..dropout.end].fill(false)
    }
  }

  grid
}

pub simd fn Grid.of(rows: Size, columns: [Column]) -> Grid {
  var grid = Grid.blank(rows, columns)
  for channel, column in columns {
    (changes_at, levels_at) = (grid.changes_at(channel), grid.levels_at(channel))
    grid.cells[levels_at..levels_at + rows].copy_from(column.levels)
    subtract_neighbors(column.levels, edit grid.cells[changes_at..changes_at + rows])
  }

  grid
}

// The first level is always the origin, so the first change stays 0.
inline fn subtract_neighbors(levels: [i32], edit changes: [i32]) {
  require changes.size == levels.size

  for row in 1..levels.size { changes[row] = levels[row] -% levels[row - 1] }
}

inline fn Grid.changes_at(self, channel: Int) -> Int { 2 * channel * (max_lag + @rows) + max_lag }
inline fn Grid.levels_at(self, channel: Int) -> Int { @changes_at(channel) + max_lag + @rows }

inline fn Grid.source_at(self, source: Source) -> Int {
  plane = if source.input is :last_level {
    @levels_at(source.channel)
  } else {
    @changes_at(source.channel)
  }

  plane - source.input.lag
}

// What the source holds for each row.
pub inline fn Grid.values(self, source: Source) -> [i32] { @cells[@source_at(source)..][..@rows] }
pub inline fn Grid.changes(self, channel: Int) -> [i32] { @cells[@changes_at(channel)..][..@rows] }

pub inline fn Grid.has_reading(self, channel: Int) -> [Bool] {
  @presence[channel * @rows..][..@rows]
}

// Fills `errors` with how far off the formula is, for the rows from `start` on.
pub simd fn Grid.find_errors(
  self,
  formula: Formula,
  channel: Int,
  start: Size,
  edit errors: [i32],
) {
  errors.fill(formula.bias)
  for term in formula.terms {
    values = @values(term.source)[start..][..errors.size]
    for i in 0..errors.size { errors[i] = errors[i] +% term.weight *% values[i] }
  }

  changes = @changes(channel)[start..][..errors.size]
  for i in 0..errors.size { errors[i] = changes[i] -% (errors[i] >> formula.shift) }
}

pub inline fn Grid.levels(self, channel: Int) -> [i32] { @cells[@levels_at(channel)..][..@rows] }

// Where a blank grid's errors go, before `restore` turns them into changes.
pub inline fn Grid.errors(self, channel: Int) -> edit [i32] {
  start = @changes_at(channel)
  @cells[start..start + @rows]
}

// A formula with each source as an offset. Its spare terms have no weight.
data Taps { offsets: [Size; max_terms], weights: [i32; max_terms], bias: i32, shift: Shift }

fn Grid.taps(self, formula: Formula) -> Taps {
  var taps = Taps {
    offsets: [0; max_terms],
    weights: [0; max_terms],
    bias: formula.bias,
    shift: formula.shift,
  }

  for i, term in formula.terms {
    (taps.offsets[i], taps.weights[i]) = (@source_at(term.source), term.weight)
  }

  taps
}

// Turns the errors into changes and levels, at `max_terms` multiplications for each reading.
pub fn Grid.restore(edit self, predictors: [Predictor], stretches: [Stretch]) {
  all_taps = predictors.map(predictor => predictor.channels.map(model => @taps(model.formula)))
  for stretch in stretches {
    for row in stretch.start..stretch.end {
      for channel, taps in all_taps[stretch.predictor] {
        var sum = taps.bias
        for i in 0..max_terms {
          sum = sum +% taps.weights[i] *% @cells[taps.offsets[i] + row]
        }

        (change_at, level_at) = (@changes_at(channel) + row, @levels_at(channel) + row)
        has_reading = @presence[channel * @rows + row]
        change = if has_reading { @cells[change_at] +% (sum >> taps.shift) } else { 0 }
        @cells[change_at] = change
        @cells[level_at] = @cells[level_at - 1] +% change
      }
    }
  }
}
