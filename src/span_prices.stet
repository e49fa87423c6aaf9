// Adds up what spans of rows cost under each of some predictors. Each result has a list for each
// predictor, with a price for each span.
import parallel
import ./grid { Grid }
import ./lanes { Band, Tile, Vector, lane_count, tile_steps }
import ./pricing { Pricer, Strip, strip_steps, tile_strips }
import ./switches { Stretch, max_predictors }

// A run is one lane of a tile, so runs need the least adding up.
pub const run_rows = tile_steps

// For every run of `run_rows` rows in turn. The last may be shorter.
pub fn of_runs(grid: Grid, pricer: Pricer, band_count: Size) -> List<List<Int>> {
  bands = lanes.bands(grid.rows, band_count)
  sums = parallel.map(bands, band => tile_sums(grid, pricer, band))
  parallel.filled_by(pricer.count(), id => {
    var prices = List.filled(bands.sum(band => band.tiles) * lane_count, 0)
    for at, band in bands {
      edit own = prices[band.start / run_rows..]
      for tile, sum in sums[at].chunk(id, band.tiles) {
        for lane, price in sum { own[lane * band.tiles + tile] = price }
      }
    }

    prices.truncate(grid.rows.ceil_div(run_rows))
    prices
  })
}

// For each predictor, and then each tile, what each lane costs.
fn tile_sums(grid: Grid, pricer: Pricer, band: Band) -> List<Vector> {
  var tile = Tile.new(grid)
  var prices = List.filled(pricer.count(), [[i32(0); lane_count]; strip_steps])
  var sums = List.filled(pricer.count() * band.tiles, [i32(0); lane_count])
  for number in 0..band.tiles {
    tile.load(grid, band, number)
    for strip in 0..tile_strips {
      pricer.price(tile, strip, edit prices)
      add_strips(prices, band.tiles, edit sums[number..])
    }
  }

  sums
}

// A run has at most 32 * 32 prices of 16 bits, so its total never wraps.
simd fn add_strips(prices: [Strip], stride: Size, edit sums: [Vector]) {
  for id, strip in prices {
    var sum = sums[id * stride]
    for step in 0..strip_steps {
      for k in 0..lane_count { sum[k] = sum[k] +% strip[step][k] }
    }

    sums[id * stride] = sum
  }
}

// For stretches that cover the rows in order.
pub fn of_stretches(
  grid: Grid,
  pricer: Pricer,
  stretches: [Stretch],
  band_count: Size,
) -> List<List<Int>> {
  require pricer.count() <= max_predictors

  parts = parallel.map(lanes.bands(grid.rows, band_count), band => {
    first = stretch_at(stretches, band.start)
    last = stretch_at(stretches, min(band.start + band.rows(), grid.rows) - 1)
    (first, stretch_sums(grid, pricer, band, stretches[first..last + 1]))
  })

  var prices = List.filled(pricer.count(), List.filled(stretches.size, 0))
  for (first, sums) in parts {
    for at, sum in sums {
      for id, edit own in prices { own[first + at] += sum[id] }
    }
  }

  prices
}

fn stretch_at(stretches: [Stretch], row: Int) -> Size {
  stretches.partition_point(stretch => stretch.end <= row)
}

// What the band's part of each stretch costs. No total comes near 2^63.
simd fn stretch_sums(
  grid: Grid,
  pricer: Pricer,
  band: Band,
  stretches: [Stretch],
) -> List<[Int; max_predictors]> {
  var sums = List.filled(stretches.size, [0; max_predictors])
  var current =
    List.filled_by(lane_count, lane => stretch_at(stretches, band.start + lane * band.lane_rows()))
  pricer.visit_rows(grid, band, (lane, row, prices) => {
    if row == stretches[current[lane]].end { current[lane] += 1 }
    edit sum = sums[current[lane]]
    for id in 0..max_predictors { sum[id] = sum[id] +% prices[id] }
  })

  sums
}
