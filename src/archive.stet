// A packed log: one layout and one set of predictors, and the blocks that share them.
import ./block { Block }
import ./predictor { Predictor }
import ./sheet { Layout }
import ./switches { PredictorId, Stretch }

pub data Archive { layout: Layout, predictors: List<Predictor>, blocks: List<Block> }

// Keeps only the predictors that the blocks use, and also returns the number that each one had.
pub fn Archive.of(
  layout: Layout,
  predictors: [Predictor],
  take blocks: List<Block>,
) -> (Archive, List<PredictorId>) {
  claim uses_every_predictor(result.0)

  var renumbered = blocks
  used = renumber(edit renumbered)
  (Archive { layout, predictors: used.map(id => copy predictors[id]), blocks: renumbered }, used)
}

pub spec fn uses_every_predictor(archive: Archive) -> Bool {
  every id in 0..archive.predictors.size { is_used(archive.blocks, id) }
}

spec fn is_used(blocks: [Block], id: Int) -> Bool {
  any block in blocks { has_stretch(block.stretches, id) }
}

pub spec fn has_stretch(stretches: [Stretch], id: Int) -> Bool {
  any stretch in stretches { stretch.predictor == id }
}

// Whether the stretches have the same rows and the same predictors, given each new number's old
// one.
pub spec fn is_renumbered(after: [Stretch], before: [Stretch], old_ids: [PredictorId]) -> Bool {
  after.size == before.size and every i, stretch in after {
    stretch.start == before[i].start
      and stretch.end == before[i].end
      and stretch.predictor < old_ids.size
      and old_ids[stretch.predictor] == before[i].predictor
  }
}

// Numbers the predictors in the order that they're first used, and returns their old numbers.
fn renumber(edit blocks: List<Block>) -> List<PredictorId> {
  claim every id in 0..result.size { is_used(blocks, id) }
  claim blocks.size == old blocks.size
  claim every i, block in blocks {
    is_renumbered(block.stretches, (old blocks)[i].stretches, result)
  }

  var old_ids = List<PredictorId>()
  for at in 0..blocks.size {
    invariant every id in 0..old_ids.size { is_used(blocks[..at], id) }

    renumber_stretches(edit blocks[at].stretches, edit old_ids)
  }

  old_ids
}

pub fn renumber_stretches(edit stretches: List<Stretch>, edit old_ids: List<PredictorId>) {
  claim (old old_ids).is_prefix_of(old_ids)
  claim every id in (old old_ids).size..old_ids.size { has_stretch(stretches, id) }
  claim is_renumbered(stretches, old stretches, old_ids)

  for at in 0..stretches.size {
    invariant every id in (old old_ids).size..old_ids.size { has_stretch(stretches[..at], id) }

    new_id = old_ids.find(stretches[at].predictor) else old_ids.size
    if new_id == old_ids.size { old_ids.push(stretches[at].predictor) }
    stretches[at].predictor = u8(new_id)
  }
}
