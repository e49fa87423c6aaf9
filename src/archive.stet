// A packed log: one layout and one set of predictors, and the blocks that share them.
import ./block { Block, are_cheapest_for }
import ./predictor { Predictor, all_fit }
import ./row_prices { price_table }
import ./sheet { Layout }
import ./switches { PredictorId, Stretch, is_renumbered, max_predictors }

pub data Archive { layout: Layout, predictors: List<Predictor>, blocks: List<Block> }

// Whether its parts fit one another, as those of any file that can be read do.
pub spec fn Archive.is_sound(self) -> Bool {
  channels = @layout.notations.size
  all_fit(@predictors, channels)
    and every block in @blocks { block.fits(channels, @predictors.size) }
}

// The plain version of what `Packer` does a block at a time. It keeps only the predictors that the
// blocks use, and also returns the number that each one had.
pub fn Archive.of(
  layout: Layout,
  predictors: [Predictor],
  take blocks: List<Block>,
) -> (Archive, List<PredictorId>) {
  claim uses_every_predictor(result.0)
  claim result.0.layout == layout and are_kept(result.0.predictors, predictors, result.1)
  claim result.0.blocks.size == blocks.size
  claim every i, block in result.0.blocks {
    is_renumbered(block.stretches, blocks[i].stretches, result.1)
  }

  var renumbered = blocks
  used = renumber(edit renumbered)
  (Archive { layout, predictors: used.map(id => copy predictors[id]), blocks: renumbered }, used)
}

// Whether `old_ids` says where each kept predictor was among all of them.
pub spec fn are_kept(kept: [Predictor], all: [Predictor], old_ids: [PredictorId]) -> Bool {
  kept.size == old_ids.size and every i, id in old_ids { id < all.size and kept[i] == all[id] }
}

pub spec fn uses_every_predictor(archive: Archive) -> Bool {
  every id in 0..archive.predictors.size { is_used(archive.blocks, id) }
}

pub spec fn is_used(blocks: [Block], id: Int) -> Bool {
  any block in blocks { has_stretch(block.stretches, id) }
}

pub spec fn has_stretch(stretches: [Stretch], id: Int) -> Bool {
  any stretch in stretches { stretch.predictor == id }
}

// Numbers the predictors in the order that they're first used, and returns their old numbers.
fn renumber(edit blocks: List<Block>) -> List<PredictorId> {
  claim every id in 0..result.size { is_used(blocks, id) }
  claim blocks.size == old blocks.size
  claim every i, block in blocks {
    is_renumbered(block.stretches, (old blocks)[i].stretches, result)
  }

  var old_ids = List<PredictorId>()
  for at in 0..blocks.size {
    invariant every id in 0..old_ids.size { is_used(blocks[..at], id) }

    renumber_stretches(edit blocks[at].stretches, edit old_ids)
  }

  old_ids
}

pub fn renumber_stretches(edit stretches: List<Stretch>, edit old_ids: List<PredictorId>) {
  claim (old old_ids).is_prefix_of(old_ids)
  claim every id in (old old_ids).size..old_ids.size { has_stretch(stretches, id) }
  claim is_renumbered(stretches, old stretches, old_ids)

  for at in 0..stretches.size {
    invariant every id in (old old_ids).size..old_ids.size { has_stretch(stretches[..at], id) }

    new_id = old_ids.find(stretches[at].predictor) else old_ids.size
    if new_id == old_ids.size { old_ids.push(stretches[at].predictor) }
    stretches[at].predictor = u8(new_id)
  }
}

pub proof fn keeping_keeps_the_cheapest(
  layout: Layout,
  text: [u8],
  all: [Predictor],
  before: [Stretch],
  old_ids: [PredictorId],
  kept: [Predictor],
  after: [Stretch],
) {
  require are_cheapest_for(before, text, layout, all), is_renumbered(after, before, old_ids)
  require are_kept(kept, all, old_ids), kept.size <= max_predictors
  claim are_cheapest_for(after, text, layout, kept)

  if block.parsed(layout, text) is some((_, grid)) {
    switches.renumbering_keeps_the_cheapest(
      price_table(grid, all),
      all.size,
      before,
      old_ids,
      price_table(grid, kept),
      after,
    )
  }
}
