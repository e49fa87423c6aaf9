// A block is a piece of a log that's coded by itself, given the log's layout and predictors.
import ./ans
import ./grid { Grid }
import ./predictor { Predictor }
import ./pricing
import ./printing
import ./scanning
import ./sheet { Layout, Sheet }
import ./switches { Stretch }

pub const max_text_size = 1 << 20

pub type TextSize = Int where 0 <= it <= max_text_size

pub data Block {
  text_size: TextSize,
  outline: Sheet,  // Everything but the levels.
  stretches: List<Stretch>,
  errors: List<u8>,  // Each reading's error, a whole channel at a time.
}

pub fn Block.encode(text: [u8], layout: Layout, predictors: [Predictor]) -> Block {
  var outline = scanning.parse(layout, text)
  grid = Grid.of(outline.rows, outline.columns)
  for edit column in outline.columns { column.levels = [] }

  stretches = switches.cheapest_stretches(pricing.price_rows(grid, predictors), predictors.size)
  errors = write_errors(grid, predictors, stretches)
  Block { text_size: text.size, outline, stretches, errors }
}

fn write_errors(grid: Grid, predictors: [Predictor], stretches: [Stretch]) -> List<u8> {
  var writer = ans.Writer.new(), errors = List.filled(grid.rows, i32(0))
  for channel in reverse 0..grid.channels {
    has_reading = grid.has_reading(channel)
    for stretch in reverse stretches {
      model = predictors[stretch.predictor].channels[channel]
      grid.find_errors(
        model.formula,
        channel,
        stretch.start,
        edit errors[stretch.start..stretch.end],
      )
      for row in reverse stretch.start..stretch.end {
        if has_reading[row] { writer.put(model.code, errors[row]) }
      }
    }
  }

  writer.finish()
}

// What all of a log's blocks need to be decoded.
pub type Decoder { layout: Layout, predictors: List<Predictor>, lookups: List<List<ans.Lookup>> }

pub fn Decoder.new(layout: Layout, predictors: [Predictor]) -> Decoder {
  lookups = predictors.map(predictor => predictor.channels.map(model => ans.Lookup.new(model.code)))
  Decoder { layout, predictors: copy predictors, lookups }
}

pub data ErrorsLeftOver {}

pub fn Decoder.decode(self, block: Block) -> List<u8> {
  var sheet = copy block.outline
  var grid = Grid.blank(sheet.rows, sheet.columns)
  @read_errors(block, edit grid)
  grid.restore(@predictors, block.stretches)
  for channel, edit column in sheet.columns { column.levels = copy grid.levels(channel) }
  var text = List<u8>()
  text.reserve(block.text_size)
  printing.print(@layout, sheet, block.text_size, piece => text.extend(piece))
  text
}

fn Decoder.read_errors(self, block: Block, edit grid: Grid) {
  var reader = ans.Reader.new(block.errors)
  for channel in 0..grid.channels {
    has_reading = copy grid.has_reading(channel)
    edit errors = grid.errors(channel)
    for stretch in block.stretches {
      lookup = @lookups[stretch.predictor][channel]
      for row in stretch.start..stretch.end {
        if has_reading[row] { errors[row] = reader.next(lookup) }
      }
    }
  }

  if not reader.is_finished() { fail ErrorsLeftOver {} }
}
