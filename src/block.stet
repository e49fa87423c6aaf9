// A block is a piece of a log that's coded by itself, given the log's layout and predictors.
import ./ans
import ./error_code
import ./grid { Grid, Stencil, batch_rows }
import ./predictor { Predictor, all_fit }
import ./pricing { Pricer }
import ./printing
import ./restoring { Recipe }
import ./routing
import ./row_prices { price_table }
import ./scanning
import ./sheet { Dropout, Layout, Sheet }
import ./switches { PredictorId, Stretch, are_cheapest, covers }

pub const max_text_size = 1 << 20

pub type TextSize = Int where 0 <= it <= max_text_size

pub data Block {
  text_size: TextSize,
  outline: Sheet,  // Everything but the levels.
  stretches: List<Stretch>,
  errors: List<u8>,  // Each reading's error, a whole channel at a time.
}

// Whether it's safe to decode, with this many channels and predictors.
pub spec fn Block.fits(self, channels: Int, predictor_count: Int) -> Bool {
  @outline.rows <= @text_size
    and @outline.is_outline(channels)
    and covers(@stretches, @outline.rows, predictor_count)
}

// What all of a log's blocks need to be encoded.
pub type Encoder {
  pub readonly layout: Layout,
  pub readonly predictors: List<Predictor>,
  pricer: Pricer,
  pens: List<List<ans.Pen>>,
}
  claim @pricer.predictors == @predictors

pub fn Encoder.new(layout: Layout, predictors: [Predictor]) -> Encoder {
  claim result.layout == layout and result.predictors == predictors

  pens = predictors.map(predictor => predictor.channels.map(model => ans.Pen.new(model.code)))
  Encoder { layout, predictors: copy predictors, pricer: Pricer.new(predictors), pens }
}

// Whether no other stretches would cost less for this text, with these predictors.
pub spec fn are_cheapest_for(
  stretches: [Stretch],
  text: [u8],
  layout: Layout,
  predictors: [Predictor],
) -> Bool {
  text.size <= max_text_size
    and parsed(layout, text) is some((_, grid))
    and are_cheapest(price_table(grid, predictors), predictors.size, stretches)
}

// Returns a text's outline and its levels, or none if it's too long for a block.
pub fn parsed(layout: Layout, text: [u8]) -> (Sheet, Grid)? {
  if text.size > max_text_size { return none }
  var outline = scanning.parse(layout, text)
  grid = Grid.of(outline.rows, outline.columns)
  for edit column in outline.columns { column.levels = [] }
  (outline, grid)
}

pub fn Encoder.encode(self, text: [u8]) -> Block {
  claim are_cheapest_for(result.stretches, text, @layout, @predictors)

  (outline, grid) = parsed(@layout, text) else panic("the text fits in a block")
  stretches = routing.cheapest_stretches(grid, @pricer, 1)
  errors = @write_errors(grid, outline, stretches)
  Block { text_size: text.size, outline, stretches, errors }
}

// The predictors that `encode` would use for this text, in the order that they're first used.
pub fn Encoder.predictors_for(self, text: [u8]) -> List<PredictorId> {
  (_, grid) = parsed(@layout, text) else panic("the text fits in a block")
  var ids = List<PredictorId>()
  for stretch in routing.cheapest_stretches(grid, @pricer, 1) { ids.push_unique(stretch.predictor) }
  ids
}

fn Encoder.write_errors(self, grid: Grid, outline: Sheet, stretches: [Stretch]) -> List<u8> {
  var writer = ans.Writer.new(), numbers = List.filled(grid.rows + batch_rows, u32(0))
  for channel, column in reverse outline.columns {
    stencils =
      @predictors.map(predictor => grid.stencil(predictor.channels[channel].formula, channel))
    fold_errors(grid, stencils, stretches, edit numbers)
    for run in reverse reading_runs(stretches, column.dropouts) {
      writer.put_run(@pens[run.predictor][channel], numbers[run.start..run.end])
    }
  }

  writer.finish()
}

// A batch may run past its stretch, and then the next stretch overwrites that part.
simd fn fold_errors(grid: Grid, stencils: [Stencil], stretches: [Stretch], edit numbers: [u32]) {
  for stretch in stretches {
    stencil = stencils[stretch.predictor]
    for start in stretch.start..stretch.end by batch_rows {
      errors = grid.errors(stencil, start)
      edit batch = numbers[start..start + batch_rows]
      for k in 0..batch_rows { batch[k] = error_code.fold(errors[k]) }
    }
  }
}

// What all of a log's blocks need to be decoded.
pub type Decoder { layout: Layout, recipes: List<Recipe>, lookups: List<List<ans.Lookup>> }
  claim @lookups.size == @recipes.size
    and every own in @lookups { own.size == @layout.notations.size }

pub spec fn Decoder.channels(self) -> Int { @layout.notations.size }
pub spec fn Decoder.predictor_count(self) -> Int { @recipes.size }

pub fn Decoder.new(layout: Layout, predictors: [Predictor]) -> Decoder {
  proved require all_fit(predictors, layout.notations.size)
  claim never panics
  claim result.channels() == layout.notations.size and result.predictor_count() == predictors.size

  lookups = predictors.map(predictor => predictor.channels.map(model => ans.Lookup.new(model.code)))
  Decoder { layout, recipes: predictors.map(predictor => Recipe.of(predictor)), lookups }
}

pub data ErrorsLeftOver {}

pub fn Decoder.decode(self, take block: Block) -> List<u8> {
  proved require block.fits(@channels(), @predictor_count())

  var sheet = take block.outline
  @read_errors(block.errors, block.stretches, edit sheet)
  restoring.restore(edit sheet, @recipes, block.stretches)
  printing.print(@layout, sheet, block.text_size)
}

// Puts each reading's error where its level will be.
fn Decoder.read_errors(self, errors: [u8], stretches: [Stretch], edit sheet: Sheet) {
  proved require sheet.is_outline(@channels()), covers(stretches, sheet.rows, @predictor_count())
  claim never panics
  claim terminates
  claim if succeeds { sheet.rows == old sheet.rows and sheet.is_whole(@channels()) }

  rows = sheet.rows
  var reader = ans.Reader.new(errors)
  for channel, edit column in sheet.columns {
    column.levels = List.filled(rows, i32(0))
    runs = reading_runs(stretches, column.dropouts)
    for at, run in runs {
      if runs.get(at + 1) is some(next) and next.predictor != run.predictor {
        @lookups[next.predictor][channel].prefetch()
      }

      reader.read(@lookups[run.predictor][channel], edit column.levels[run.start..run.end])
    }
  }

  if not reader.is_finished() { fail ErrorsLeftOver {} }
}

// What's left of the stretches once a channel's dropouts are cut out of them.
fn reading_runs(stretches: [Stretch], dropouts: [Dropout]) -> List<Stretch> {
  claim never panics
  claim terminates
  claim every run in result {
    run.start <= run.end and any stretch in stretches {
      run.end <= stretch.end and run.predictor == stretch.predictor
    }
  }

  var runs = List<Stretch>(), next: Size = 0, row: Size = 0
  runs.reserve(stretches.size + dropouts.size)
  for stretch in stretches {
    while dropouts.get(next) is some(dropout) and dropout.start < stretch.end {
      if row < dropout.start {
        runs.push(Stretch { ..stretch, start: row, end: dropout.start })
      }

      (row, next) = (dropout.end, next + 1)
    }

    if row < stretch.end {
      runs.push(Stretch { ..stretch, start: row })
      row = stretch.end
    }
  }

  runs
}
