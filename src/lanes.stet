// Cuts a grid's rows into equal lanes, sixteen to a band, and works on a band's lanes side by side.
// A vector then holds the same step of each lane, and the row before is simply the vector before.
import ./grid { Grid }
import ./predictor { Source }

pub const lane_count = 16
pub const tile_steps = 32

pub type Vector = [i32; lane_count]

// Its lanes follow one another from the row `start`. They may run past the grid's last row.
pub data Band { start: Size, tiles: Size }

// Returns at most `count` bands, which cover the rows.
pub fn bands(rows: Size, count: Size) -> List<Band> {
  require count > 0

  tiles = max(rows.ceil_div(count * lane_count * tile_steps), 1)
  band_rows = tiles * lane_count * tile_steps
  List.filled_by(rows.ceil_div(band_rows), i => Band { start: i * band_rows, tiles })
}

pub inline fn Band.lane_rows(self) -> Size { @tiles * tile_steps }
pub inline fn Band.rows(self) -> Size { lane_count * @lane_rows() }

// A tile's planes start with the steps before it that a formula may read.
const history = 3
const plane_size = history + tile_steps

// Some steps of a band. For each channel, it has a plane of changes and then a plane of levels.
pub type Tile {
  pub readonly planes: List<Vector>,
  pub readonly dropouts: [Vector; tile_steps],  // A bit for each channel that has no reading.
  pub readonly rows: Vector,  // How many rows the grid has left, at the first step.
}

pub fn Tile.new(channels: Size) -> Tile {
  Tile {
    planes: List.filled(2 * channels * plane_size, [0; lane_count]),
    dropouts: [[0; lane_count]; tile_steps],
    rows: [0; lane_count],
  }
}

// Where a source's first step is in `planes`.
pub fn source_at(source: Source) -> Size {
  (2 * source.channel + Int(source.input is :last_level)) * plane_size + history - source.input.lag
}

pub fn Tile.load(edit self, grid: Grid, band: Band, tile: Size) {
  var starts = [Size(0); lane_count]
  for lane in 0..lane_count {
    starts[lane] = min(band.start + lane * band.lane_rows() + tile * tile_steps, grid.rows)
    @rows[lane] = i32(min(grid.rows - starts[lane], tile_steps))
  }

  for channel in 0..grid.channels {
    edit planes = @planes[2 * channel * plane_size..][..2 * plane_size]
    at = grid.plane_at(channel)

    // The steps before the history land in the plane of changes, which is filled in last.
    load_steps(
      grid.cells[at - lane_count..],
      starts,
      edit planes[plane_size + history - lane_count..],
    )
    load_steps(grid.cells[at..], starts, edit planes[plane_size + history..])
    load_steps(
      grid.cells[at + lane_count..],
      starts,
      edit planes[plane_size + history + lane_count..],
    )
    var last = planes[plane_size]
    for step in 1..plane_size {
      level = planes[plane_size + step]
      for k in 0..lane_count { planes[step][k] = level[k] -% last[k] }
      last = level
    }
  }

  load_steps(grid.cells[grid.dropouts_at()..], starts, edit @dropouts)
  load_steps(grid.cells[grid.dropouts_at() + lane_count..], starts, edit @dropouts[lane_count..])
}

pub type Square = [Vector; lane_count]

// Loads sixteen steps of each lane.
simd fn load_steps(cells: [i32], starts: [Size; lane_count], edit steps: [Vector]) {
  require steps.size >= lane_count

  last = cells.size - lane_count
  var square = [[i32(0); lane_count]; lane_count]
  for lane in 0..lane_count {
    start = starts[lane]
    if start > last { panic("a plane's margins cover every lane") }
    for k in 0..lane_count { square[lane][k] = cells[start + k] }
  }

  turned = transposed(square)
  for step in 0..lane_count { steps[step] = turned[step] }
}

pub inline fn transposed(square: Square) -> Square {
  var turned = [[i32(0); lane_count]; lane_count]
  for i in 0..lane_count {
    for k in 0..lane_count { turned[i][k] = square[k][i] }
  }

  turned
}
