// A block is a piece of a log that's coded by itself, given the log's layout and predictors.
import ./ans
import ./grid { Grid }
import ./predictor { Predictor }
import ./pricing
import ./printing
import ./restoring { Recipe }
import ./scanning
import ./sheet { Dropout, Layout, Sheet }
import ./switches { Stretch }

pub const max_text_size = 1 << 20

pub type TextSize = Int where 0 <= it <= max_text_size

pub data Block {
  text_size: TextSize,
  outline: Sheet,  // Everything but the levels.
  stretches: List<Stretch>,
  errors: List<u8>,  // Each reading's error, a whole channel at a time.
}

pub fn Block.encode(text: [u8], layout: Layout, predictors: [Predictor]) -> Block {
  var outline = scanning.parse(layout, text)
  grid = Grid.of(outline.rows, outline.columns)
  for edit column in outline.columns { column.levels = [] }

  stretches = switches.cheapest_stretches(pricing.price_rows(grid, predictors), predictors.size)
  errors = write_errors(grid, predictors, stretches)
  Block { text_size: text.size, outline, stretches, errors }
}

fn write_errors(grid: Grid, predictors: [Predictor], stretches: [Stretch]) -> List<u8> {
  var writer = ans.Writer.new(), errors = List.filled(grid.rows, i32(0))
  for channel in reverse 0..grid.channels {
    has_reading = grid.has_reading(channel)
    for stretch in reverse stretches {
      model = predictors[stretch.predictor].channels[channel]
      grid.find_errors(
        model.formula,
        channel,
        stretch.start,
        edit errors[stretch.start..stretch.end],
      )
      for row in reverse stretch.start..stretch.end {
        if has_reading[row] { writer.put(model.code, errors[row]) }
      }
    }
  }

  writer.finish()
}

// What all of a log's blocks need to be decoded.
pub type Decoder { layout: Layout, recipes: List<Recipe>, lookups: List<List<ans.Lookup>> }

pub fn Decoder.new(layout: Layout, predictors: [Predictor]) -> Decoder {
  lookups = predictors.map(predictor => predictor.channels.map(model => ans.Lookup.new(model.code)))
  Decoder { layout, recipes: predictors.map(predictor => Recipe.of(predictor)), lookups }
}

pub data ErrorsLeftOver {}

pub fn Decoder.decode(self, block: Block) -> List<u8> {
  var text = List<u8>()
  text.reserve_exact(block.text_size)
  @decode_to(block, piece => text.extend(piece))
  text
}

// Passes the block's text to `add`, a few kilobytes at a time.
pub fn Decoder.decode_to<E>(self, block: Block, add: fn([u8]) fails E) {
  var sheet = copy block.outline
  @read_errors(block, edit sheet)
  restoring.restore(edit sheet, @recipes, block.stretches)
  printing.print(@layout, sheet, block.text_size, add)
}

// Puts each reading's error where its level will be.
fn Decoder.read_errors(self, block: Block, edit sheet: Sheet) {
  var reader = ans.Reader.new(block.errors)
  for channel, edit column in sheet.columns {
    column.levels = List.filled(block.outline.rows, i32(0))
    for run in reading_runs(block.stretches, column.dropouts) {
      reader.read(@lookups[run.predictor][channel], edit column.levels[run.start..run.end])
    }
  }

  if not reader.is_finished() { fail ErrorsLeftOver {} }
}

// What's left of the stretches once a channel's dropouts are cut out of them.
fn reading_runs(stretches: [Stretch], dropouts: [Dropout]) -> List<Stretch> {
  var runs = List<Stretch>(), next: Size = 0, row: Size = 0
  runs.reserve(stretches.size + dropouts.size)
  for stretch in stretches {
    while dropouts.get(next) is some(dropout) and dropout.start < stretch.end {
      if row < dropout.start {
        runs.push(Stretch { ..stretch, start: row, end: dropout.start })
      }

      (row, next) = (dropout.end, next + 1)
    }

    if row < stretch.end {
      runs.push(Stretch { ..stretch, start: row })
      row = stretch.end
    }
  }

  runs
}
