// Turns errors back into levels, at no more than `max_terms` multiplications for each reading.
//
// It takes a tile of rows at a time. The tile has a plane of changes and a plane of levels for each
// channel, so any source of a formula is a fixed offset from the row.
import ./predictor { Formula, Predictor, Source, max_lag, max_terms }
import ./sheet { Column, DropoutCursor, Sheet, are_in_order, max_channels }
import ./switches { Stretch, covers }

const tile_rows = 256
const plane_size = tile_rows + 16  // The last rows of the tile before come first.
const tile_size = 2 * max_channels * plane_size

type TileRow = Int where 0 <= it <= tile_rows
type Offset = u16 where it <= tile_size - tile_rows
type ChangesOffset = u16 where 16 <= it <= tile_size - plane_size - tile_rows

inline fn changes_at(channel: Int) -> ChangesOffset { u16(2 * channel * plane_size + 16) }

fn source_at(source: Source) -> Offset {
  plane = if source.input is :last_level { plane_size } else { 0 }
  u16(Int(changes_at(source.channel)) + plane - source.input.lag)
}

// A channel's formula, with each source as an offset. Its spare terms have no weight.
data Taps {
  weights: [i32; max_terms] = [0; max_terms],
  offsets: [Offset; max_terms] = [0; max_terms],
  bias: i32 = 0,
  own: ChangesOffset,
  shift: u8 where it < 32 = 0,
  count: u8 = 0,
  channel: u8 where it < max_channels,
}

fn Taps.of(formula: Formula, channel: Int) -> Taps {
  var taps = Taps {
    bias: formula.bias,
    own: changes_at(channel),
    shift: u8(formula.shift),
    count: u8(formula.terms.size),
    channel: u8(channel),
  }

  for i, term in formula.terms {
    (taps.offsets[i], taps.weights[i]) = (source_at(term.source), term.weight)
  }

  taps
}

// A predictor's channels. Those with no terms needn't wait for any other.
pub type Recipe { alone: List<Taps> = [], linked: List<Taps> = [] }

pub fn Recipe.of(predictor: Predictor) -> Recipe {
  var recipe = Recipe {}
  for channel, model in predictor.channels { recipe.add(Taps.of(model.formula, channel)) }
  recipe
}

inline fn Recipe.add(edit self, taps: Taps) {
  if taps.count == 0 { @alone.push(taps) } else { @linked.push(taps) }
}

// Becomes the other recipe, except that each missing channel stands still.
fn Recipe.copy_without(edit self, other: Recipe, missing: u32) {
  @alone.clear()
  @linked.clear()
  for list in [other.alone[..], other.linked[..]] {
    for taps in list {
      is_missing = (missing >> Int(taps.channel)) & 1 == 1
      @add(if is_missing { Taps { own: taps.own, channel: taps.channel } } else { taps })
    }
  }
}

// The sheet starts with each reading's error in place of its level, and 0 for each dropout.
pub fn restore(edit sheet: Sheet, recipes: [Recipe], stretches: [Stretch]) {
  proved require sheet.is_whole(sheet.columns.size), covers(stretches, sheet.rows, recipes.size)
  claim never panics
  claim terminates
  claim sheet.is_whole(old sheet.columns.size)

  var cells = List.filled(tile_size, i32(0)), gaps = Gaps {}, partial = Recipe {}, next: Size = 0
  for channel, column in sheet.columns {
    cells[Int(changes_at(channel)) + plane_size - 1] = i32.wrap(column.base())
  }

  for start in 0..sheet.rows by tile_rows {
    invariant start >= sheet.rows
      or (next < stretches.size and start <= stretches[next].end and start <= gaps.until)
    invariant gaps.is_before_dropouts(sheet.columns)

    end = min(start + tile_rows, sheet.rows)
    for channel, column in sheet.columns {
      cells[changes_at(channel)..][..end - start].copy_from(column.levels[start..end])
    }

    var row = start
    while row < end {
      invariant start <= row <= end
        and next < stretches.size
        and row <= stretches[next].end
        and row <= gaps.until
      decreases end - row

      if row == stretches[next].end { next += 1 }
      if row == gaps.until { gaps.move_on(sheet.columns, proof_only(sheet.rows)) }
      until = min(min(stretches[next].end, gaps.until), end)
      recipe = recipes[stretches[next].predictor]
      if gaps.missing == 0 {
        restore_run(recipe, row - start, until - start, edit cells)
      } else {
        partial.copy_without(recipe, gaps.missing)
        restore_run(partial, row - start, until - start, edit cells)
      }

      row = until
    }

    for channel, edit column in sheet.columns {
      own = Int(changes_at(channel))
      column.levels[start..end].copy_from(cells[own + plane_size..][..end - start])
      for lag in 1..=max_lag { cells[own - lag] = cells[own + tile_rows - lag] }
      cells[own + plane_size - 1] = cells[own + plane_size + tile_rows - 1]
    }
  }
}

// Which channels have a dropout, as bits, and the row at which that may next change.
type Gaps { missing: u32 = 0, until: Size = 0, cursor: DropoutCursor = [0; max_channels] }

spec fn Gaps.is_before_dropouts(self, columns: [Column]) -> Bool {
  columns.size <= max_channels and every channel, column in columns {
    if column.dropouts.get(@cursor[channel]) is some(dropout) { @until <= dropout.end }
  }
}

fn Gaps.move_on(edit self, columns: [Column], rows: ProofOnly<Size>) {
  proved require @is_before_dropouts(columns),
    @until < rows,
    every column in columns { are_in_order(column.dropouts, rows) }
  claim never panics
  claim @until > old @until and @is_before_dropouts(columns)

  row = @until
  (@missing, @until) = (0, 1 << 56)
  for channel, column in columns {
    if column.dropouts.get(@cursor[channel])?.end == row { @cursor[channel] += 1 }
    dropout = column.dropouts.get(@cursor[channel]) else continue
    if dropout.start <= row { @missing |= u32(1) << channel }
    @until = min(@until, if dropout.start <= row { dropout.end } else { dropout.start })
  }
}

simd fn restore_run(recipe: Recipe, start: TileRow, end: TileRow, edit cells: [i32]) {
  require cells.size == tile_size

  for taps in recipe.alone {
    predicted = taps.bias >> Int(taps.shift)
    own = Int(taps.own)
    var level = cells[own + plane_size + start - 1]
    for row in start..end {
      change = cells[own + row] +% predicted
      level = level +% change
      (cells[own + row], cells[own + plane_size + row]) = (change, level)
    }
  }

  // A loop of a known length is unrolled, and then each of its branches always goes one way.
  linked = recipe.linked[..]
  match linked.size {
    0 => {}
    1 => restore_linked(linked[..1], start, end, edit cells)
    2 => restore_linked(linked[..2], start, end, edit cells)
    3 => restore_linked(linked[..3], start, end, edit cells)
    4 => restore_linked(linked[..4], start, end, edit cells)
    else => restore_linked(linked, start, end, edit cells)
  }
}

inline fn restore_linked(linked: [Taps], start: TileRow, end: TileRow, edit cells: [i32]) {
  require cells.size == tile_size

  for row in start..end {
    edit here = cells[row..row + tile_size - tile_rows + 1]
    for taps in linked {
      var sum = taps.bias +% taps.term(0, here)
      if taps.count > 1 {
        sum = sum +% (taps.term(1, here) +% taps.term(2, here))
        if taps.count > 3 {
          sum = sum +% (taps.term(3, here) +% taps.term(4, here) +% taps.term(5, here))
        }
      }

      own = Int(taps.own)
      change = here[own] +% (sum >> Int(taps.shift))
      here[own] = change
      here[own + plane_size] = here[own + plane_size - 1] +% change
    }
  }
}

inline fn Taps.term(self, i: Int, here: [i32]) -> i32 { @weights[i] *% here[@offsets[i]] }
