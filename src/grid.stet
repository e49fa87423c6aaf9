// A sheet's levels, laid out so that any source of a formula is a fixed offset from the row.
//
// Each plane has margins, so that a vector can be loaded at any row. Before the first row, each
// channel stands still at its origin. After the last, it keeps changing as it last did.
import ./predictor { Formula, Shift, max_terms }
import ./sheet { Column, max_channels }

pub const margin_before = 16
pub const margin_after = 48

// Some rows, or some bytes of a file.
pub data Span { start: Size, end: Size }

pub type Grid {
  pub readonly rows: Size,
  pub readonly channels: Int where 0 <= it <= max_channels,

  // A plane of levels for each channel, and then one with a bit for each channel that has a
  // dropout.
  pub readonly cells: List<i32>,
}

pub fn Grid.of(rows: Size, columns: [Column]) -> Grid {
  var cells = List<i32>()
  cells.reserve_exact((columns.size + 1) * (margin_before + rows + margin_after))
  for column in columns {
    cells.grow_by(margin_before, i32.wrap(column.base()))
    cells.extend(column.levels)
    change = cells[cells.size - 1] -% cells[cells.size - 2]
    for _ in 0..margin_after { cells.push(cells[cells.size - 1] +% change) }
  }

  dropouts_at = cells.size + margin_before
  cells.grow_by(margin_before + rows + margin_after, 0)
  for channel, column in columns {
    for dropout in column.dropouts {
      for edit bits in cells[dropouts_at + dropout.start..dropouts_at + dropout.end] {
        bits |= i32(1) <<% channel
      }
    }
  }

  Grid { rows, channels: columns.size, cells }
}

// Where a plane's first row is in `cells`.
pub inline fn Grid.plane_at(self, plane: Int) -> Int {
  plane * (margin_before + @rows + margin_after) + margin_before
}

pub inline fn Grid.dropouts_at(self) -> Int { @plane_at(@channels) }

pub inline fn channel_bit(channel: Int) -> i32 { i32(1) <<% (channel & 31) }

pub spec fn Grid.level(self, channel: Int, row: Int) -> i32 {
  @cells.get(channel * (margin_before + @rows + margin_after) + margin_before + row) else 0
}

pub spec fn Grid.is_dropout(self, channel: Int, row: Int) -> Bool {
  @level(@channels, row) & channel_bit(channel) != 0
}

// A formula that reads only levels. A change is the difference of two.
pub type Stencil {
  offsets: [Size; 2 * max_terms] = [0; 2 * max_terms],
  weights: [i32; 2 * max_terms] = [0; 2 * max_terms],
  count: Int where 0 <= it <= 2 * max_terms = 0,
  own: Size,
  bias: i32,
  shift: Shift,
}

pub fn Grid.stencil(self, formula: Formula, channel: Int) -> Stencil {
  var stencil = Stencil { own: @plane_at(channel), bias: formula.bias, shift: formula.shift }
  for term in formula.terms {
    at = @plane_at(term.source.channel) - term.source.input.lag
    stencil.add(at, term.weight)
    if term.source.input is not :last_level { stencil.add(at - 1, 0 -% term.weight) }
  }

  stencil
}

fn Stencil.add(edit self, offset: Size, weight: i32) {
  at = @offsets[..@count].find(offset) else @count
  (@offsets[at], @weights[at]) = (offset, @weights[at] +% weight)
  @count = max(@count, at + 1)
}

// Errors are found for this many rows at a time.
pub const batch_rows = 32

pub type Batch = [i32; batch_rows]

pub inline fn Grid.batch_at(self, at: Int) -> Batch {
  cells = @cells[at..at + batch_rows]
  var batch = [i32(0); batch_rows]
  for k in 0..batch_rows { batch[k] = cells[k] }
  batch
}

// How far off the formula is, for the rows from `start` on.
pub inline fn Grid.errors(self, stencil: Stencil, start: Size) -> Batch {
  var sums = [stencil.bias; batch_rows]
  for i in 0..stencil.count {
    levels = @batch_at(stencil.offsets[i] + start)
    for k in 0..batch_rows { sums[k] = sums[k] +% stencil.weights[i] *% levels[k] }
  }

  (levels, before) = (@batch_at(stencil.own + start), @batch_at(stencil.own + start - 1))
  for k in 0..batch_rows {
    sums[k] = levels[k] -% before[k] -% (sums[k] >> stencil.shift)
  }

  sums
}
