// A sheet's levels, laid out so that any source of a formula is a fixed offset from the row.
//
// Each plane has margins, so that a vector can be loaded at any row. Before the first row, each
// channel stands still at its origin. After the last, it keeps changing as it last did.
import ./predictor { Formula, Shift, max_terms }
import ./sheet { Column, is_in_dropout, max_channels }

pub const margin_before = 16
pub const margin_after = 48

pub type Grid {
  pub readonly rows: Size,
  pub readonly channels: Int where 0 <= it <= max_channels,

  // A plane of levels for each channel, and then one with a bit for each channel that has a
  // dropout.
  pub readonly cells: List<i32>,
}

pub fn Grid.of(rows: Size, columns: [Column]) -> Grid {
  require columns.size <= max_channels, columns.all(column => column.levels.size == rows)
  claim result.rows == rows and result.channels == columns.size
  claim every channel, column in columns {
    every row in -margin_before..rows { result.level(channel, row) == column.level(row) }
  }

  claim every channel, column in columns {
    every row in 0..rows {
      result.is_dropout(channel, row) == is_in_dropout(column.dropouts, row)
    }
  }

  plane_size = margin_before + rows + margin_after
  var cells = List<i32>()
  cells.reserve_exact((columns.size + 1) * plane_size)
  for channel, column in columns {
    invariant cells.size == channel * plane_size
    invariant every done in 0..channel { has_plane(cells, done * plane_size, columns[done]) }

    add_plane(edit cells, column)
  }

  dropouts_at = cells.size + margin_before
  cells.grow_by(plane_size, 0)
  mark_dropouts(columns, edit cells[dropouts_at..dropouts_at + rows])

  Grid { rows, channels: columns.size, cells }
}

spec fn has_plane(cells: [i32], start: Int, column: Column) -> Bool {
  0 <= start
    and start + margin_before + column.levels.size <= cells.size
    and every row in -margin_before..column.levels.size {
      cells[start + margin_before + row] == column.level(row)
    }
}

inline fn add_plane(edit cells: List<i32>, column: Column) {
  claim cells.size == old cells.size + margin_before + column.levels.size + margin_after
  claim (old cells).is_prefix_of(cells) and has_plane(cells, old cells.size, column)

  cells.grow_by(margin_before, i32.wrap(column.base()))
  cells.extend(column.levels)
  change = cells[cells.size - 1] -% cells[cells.size - 2]
  for _ in 0..margin_after { cells.push(cells[cells.size - 1] +% change) }
}

inline fn mark_dropouts(columns: [Column], edit rows: [i32]) {
  require columns.size <= max_channels
  proved require every bits in rows { bits == 0 }
  claim every channel, column in columns {
    every row, bits in rows {
      (bits & channel_bit(channel) != 0) == is_in_dropout(column.dropouts, row)
    }
  }

  for channel, column in columns {
    invariant every other in 0..max_channels {
      every row, bits in rows {
        (bits & channel_bit(other) != 0)
          == (other < channel and is_in_dropout(columns[other].dropouts, row))
      }
    }

    spec before = rows
    for at, dropout in column.dropouts {
      invariant every row, bits in rows {
        bits
          == if is_in_dropout(column.dropouts[..at], row) {
            before[row] | channel_bit(channel)
          } else {
            before[row]
          }
      }

      for edit bits in rows[dropout.start..dropout.end] { bits |= channel_bit(channel) }
    }

    prove every other in 0..max_channels {
      every bits: i32 {
        ((bits | channel_bit(channel)) & channel_bit(other) != 0)
          == (other == channel or bits & channel_bit(other) != 0)
      }
    }
  }
}

// Where a plane's first row is in `cells`.
pub inline fn Grid.plane_at(self, plane: Int) -> Int {
  plane * (margin_before + @rows + margin_after) + margin_before
}

pub inline fn Grid.dropouts_at(self) -> Int { @plane_at(@channels) }

pub inline fn channel_bit(channel: Int) -> i32 { i32(1) <<% (channel & 31) }

pub spec fn Grid.level(self, channel: Int, row: Int) -> i32 {
  @cells.get(channel * (margin_before + @rows + margin_after) + margin_before + row) else 0
}

pub spec fn Grid.is_dropout(self, channel: Int, row: Int) -> Bool {
  @level(@channels, row) & channel_bit(channel) != 0
}

// A formula that reads only levels. A change is the difference of two.
pub type Stencil {
  offsets: [Size; 2 * max_terms] = [0; 2 * max_terms],
  weights: [i32; 2 * max_terms] = [0; 2 * max_terms],
  count: Int where 0 <= it <= 2 * max_terms = 0,
  own: Size,
  bias: i32,
  shift: Shift,
}

pub fn Grid.stencil(self, formula: Formula, channel: Int) -> Stencil {
  var stencil = Stencil { own: @plane_at(channel), bias: formula.bias, shift: formula.shift }
  for term in formula.terms {
    at = @plane_at(term.source.channel) - term.source.input.lag
    stencil.add(at, term.weight)
    if term.source.input is not :last_level { stencil.add(at - 1, 0 -% term.weight) }
  }

  stencil
}

fn Stencil.add(edit self, offset: Size, weight: i32) {
  at = @offsets[..@count].find(offset) else @count
  (@offsets[at], @weights[at]) = (offset, @weights[at] +% weight)
  @count = max(@count, at + 1)
}

// Errors are found for this many rows at a time.
pub const batch_rows = 32

pub type Batch = [i32; batch_rows]

pub inline fn Grid.batch_at(self, at: Int) -> Batch {
  cells = @cells[at..at + batch_rows]
  var batch = [i32(0); batch_rows]
  for k in 0..batch_rows { batch[k] = cells[k] }
  batch
}

// How far off the formula is, for the rows from `start` on.
pub inline fn Grid.errors(self, stencil: Stencil, start: Size) -> Batch {
  var sums = [stencil.bias; batch_rows]
  for i in 0..stencil.count {
    levels = @batch_at(stencil.offsets[i] + start)
    for k in 0..batch_rows { sums[k] = sums[k] +% stencil.weights[i] *% levels[k] }
  }

  (levels, before) = (@batch_at(stencil.own + start), @batch_at(stencil.own + start - 1))
  for k in 0..batch_rows {
    sums[k] = levels[k] -% before[k] -% (sums[k] >> stencil.shift)
  }

  sums
}
