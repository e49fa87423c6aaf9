// Cuts a grid's rows into equal lanes, sixteen to a band, and works on a band's lanes side by side.
// A vector then holds the same step of each lane, and the row before is simply the vector before.
import ./grid { Grid }
import ./predictor { Source }
import ./row_prices { change, value }

pub const lane_count = 16
pub const tile_steps = 32

pub type Vector = [i32; lane_count]

// Its lanes follow one another from the row `start`. They may run past the grid's last row.
pub data Band { start: Size, tiles: Size }

// Returns at most `count` bands, which cover the rows.
pub fn bands(rows: Size, count: Size) -> List<Band> {
  require count > 0
  claim cover(result, rows)

  tiles = max(rows.ceil_div(count * lane_count * tile_steps), 1)
  band_rows = tiles * lane_count * tile_steps
  List.filled_by(rows.ceil_div(band_rows), i => Band { start: i * band_rows, tiles })
}

pub inline fn Band.lane_rows(self) -> Size { @tiles * tile_steps }
pub inline fn Band.rows(self) -> Size { lane_count * @lane_rows() }

// The row at which one of a lane's tiles starts.
pub spec fn Band.row(self, lane: Int, tile: Int) -> Int {
  @start + (lane * @tiles + tile) * tile_steps
}

pub proof fn place_in_band(band: Band, at: Int) {
  require 0 <= at < lane_count * band.tiles * tile_steps

  spec lane_rows = band.tiles * tile_steps
  claim 0 <= at / lane_rows < lane_count
  claim band.row(at / lane_rows, 0) + at % lane_rows == band.start + at
}

// Whether the bands follow one another from the first row, as far as the last.
pub spec fn cover(bands: [Band], rows: Int) -> Bool {
  (if bands.last() is some(last) { rows <= last.row(lane_count, 0) } else { rows == 0 })
    and every i, band in bands {
      band.start == (if i == 0 { 0 } else { bands[i - 1].row(lane_count, 0) })
        and band.start < rows
        and band.tiles == bands[0].tiles > 0
    }
}

// A tile's planes start with the steps before it that a formula may read.
const history = 3
const plane_size = history + tile_steps

// Some steps of a band. For each channel, it has a plane of changes and then a plane of levels.
pub type Tile {
  pub readonly planes: List<Vector>,
  pub readonly dropouts: [Vector; tile_steps],  // A bit for each channel that has no reading.
  pub readonly rows: Vector,  // How many rows the grid has left, at the first step.

  // Where it was loaded from, and the row at which each lane starts.
  pub readonly grid: ProofOnly<Grid>,
  pub readonly starts: ProofOnly<Starts> = proof_only([0; lane_count]),
}

type Starts = [Size; lane_count]

// Whether it has the grid's changes, levels and dropouts, from each lane's start.
pub spec fn Tile.is_loaded(self) -> Bool {
  @planes.size == 2 * @grid.channels * plane_size
    and (every lane in 0..lane_count { @rows[lane] == min(@grid.rows - @starts[lane], tile_steps) })
    and (every channel in 0..@grid.channels { has_channel(@planes, @grid, @starts, channel) })
    and every step in 0..tile_steps {
      every lane in 0..lane_count {
        @dropouts[step][lane] == @grid.level(@grid.channels, @starts[lane] + step)
      }
    }
}

spec fn has_channel(planes: [Vector], grid: Grid, starts: Starts, channel: Int) -> Bool {
  0 <= channel and (2 * channel + 2) * plane_size <= planes.size and every step in 1..plane_size {
    every lane in 0..lane_count {
      planes[2 * channel * plane_size + step][lane]
          == change(grid, channel, starts[lane] + step - history)
        and planes[(2 * channel + 1) * plane_size + step][lane]
          == grid.level(channel, starts[lane] + step - history)
    }
  }
}

pub proof fn source_is_loaded(tile: Tile, source: Source, step: Int, lane: Int) {
  require tile.is_loaded(), 0 <= step < tile_steps, 0 <= lane < lane_count
  require source_at(source) + step < tile.planes.size
  claim tile.planes[source_at(source) + step][lane]
    == value(tile.grid, source, tile.starts[lane] + step)
}

pub fn Tile.new(grid: Grid) -> Tile {
  Tile {
    planes: List.filled(2 * grid.channels * plane_size, [0; lane_count]),
    dropouts: [[0; lane_count]; tile_steps],
    rows: [0; lane_count],
    grid: proof_only(grid),
  }
}

// Where a source's first step is in `planes`.
pub fn source_at(source: Source) -> Size {
  (2 * source.channel + Int(source.input is :last_level)) * plane_size + history - source.input.lag
}

pub fn Tile.load(edit self, grid: Grid, band: Band, tile: Size) {
  require @planes.size == 2 * grid.channels * plane_size
  claim @grid == grid and @is_loaded()
  claim every lane in 0..lane_count { @starts[lane] == min(band.row(lane, tile), grid.rows) }

  var starts = [Size(0); lane_count]
  for lane in 0..lane_count {
    starts[lane] = min(band.start + lane * band.lane_rows() + tile * tile_steps, grid.rows)
    @rows[lane] = i32(min(grid.rows - starts[lane], tile_steps))
  }

  @grid = proof_only(grid)
  @starts = proof_only(starts)
  for channel in 0..grid.channels {
    invariant every done in 0..channel { has_channel(@planes, grid, starts, done) }

    load_channel(grid, channel, starts, edit @planes[2 * channel * plane_size..][..2 * plane_size])
  }

  load_steps(grid.cells[grid.dropouts_at()..], starts, edit @dropouts)
  load_steps(grid.cells[grid.dropouts_at() + lane_count..], starts, edit @dropouts[lane_count..])
}

inline fn load_channel(grid: Grid, channel: Int, starts: Starts, edit planes: [Vector]) {
  require planes.size == 2 * plane_size
  claim every step in 1..plane_size {
    every lane in 0..lane_count {
      planes[step][lane] == change(grid, channel, starts[lane] + step - history)
        and planes[plane_size + step][lane] == grid.level(channel, starts[lane] + step - history)
    }
  }

  // The steps before the history land in the plane of changes, which is filled in last.
  at = grid.plane_at(channel)
  load_steps(
    grid.cells[at - lane_count..],
    starts,
    edit planes[plane_size + history - lane_count..],
  )
  load_steps(grid.cells[at..], starts, edit planes[plane_size + history..])
  load_steps(
    grid.cells[at + lane_count..],
    starts,
    edit planes[plane_size + history + lane_count..],
  )
  spec loaded = planes
  prove every step in 0..plane_size {
    every lane in 0..lane_count {
      planes[plane_size + step][lane] == grid.level(channel, starts[lane] + step - history)
    }
  }

  var last = planes[plane_size]
  for step in 1..plane_size {
    invariant last == loaded[plane_size + step - 1]
    invariant every at_level in plane_size..2 * plane_size { planes[at_level] == loaded[at_level] }
    invariant every done in 1..step {
      every lane in 0..lane_count {
        planes[done][lane] == change(grid, channel, starts[lane] + done - history)
      }
    }

    level = planes[plane_size + step]
    for k in 0..lane_count { planes[step][k] = level[k] -% last[k] }
    last = level
  }
}

pub type Square = [Vector; lane_count]

// Loads sixteen steps of each lane.
simd fn load_steps(cells: [i32], starts: [Size; lane_count], edit steps: [Vector]) {
  require steps.size >= lane_count
  claim every lane in 0..lane_count { starts[lane] + lane_count <= cells.size }
  claim every step in 0..lane_count {
    every lane in 0..lane_count { steps[step][lane] == cells[starts[lane] + step] }
  }

  claim every step in lane_count..steps.size { steps[step] == (old steps)[step] }

  last = cells.size - lane_count
  var square = [[i32(0); lane_count]; lane_count]
  for lane in 0..lane_count {
    start = starts[lane]
    if start > last { panic("a plane's margins cover every lane") }
    for k in 0..lane_count { square[lane][k] = cells[start + k] }
  }

  turned = transposed(square)
  for step in 0..lane_count { steps[step] = turned[step] }
}

pub inline fn transposed(square: Square) -> Square {
  claim every i in 0..lane_count {
    every k in 0..lane_count { result[i][k] == square[k][i] }
  }

  var turned = [[i32(0); lane_count]; lane_count]
  for i in 0..lane_count {
    for k in 0..lane_count { turned[i][k] = square[k][i] }
  }

  turned
}
