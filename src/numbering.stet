// Which of the encoder's predictors a file keeps. The file numbers them in the order that they're
// first used, and that number is the index into both lists.
import ./archive { has_stretch }
import ./switches { PredictorId, Stretch, is_renumbered }

pub type Numbering {
  pub readonly old_ids: List<PredictorId> = [],  // The encoder's number for each.
  pub readonly first_blocks: List<Size> = [],    // The block that first uses each.
}
  claim @old_ids.size == @first_blocks.size

pub fn Numbering.new() -> Numbering { Numbering {} }

pub fn Numbering.size(self) -> Size { @old_ids.size }

// Whether it's `before`, with any predictors that this block was the first to use.
pub spec fn Numbering.follows(self, before: Numbering, block: Int) -> Bool {
  before.old_ids.is_prefix_of(@old_ids)
    and before.first_blocks.is_prefix_of(@first_blocks)
    and every id in before.first_blocks.size..@first_blocks.size { @first_blocks[id] == block }
}

// Adds the predictors that a block uses, and gives its stretches the file's numbers.
pub fn Numbering.add_stretches(edit self, block: Size, edit stretches: List<Stretch>) {
  claim @follows(old self, block) and is_renumbered(stretches, old stretches, @old_ids)
  claim every id in (old @old_ids).size..@old_ids.size { has_stretch(stretches, id) }

  archive.renumber_stretches(edit stretches, edit @old_ids)
  @first_blocks.grow_to(@old_ids.size, block)
}

// The same, for a block whose stretches weren't kept.
pub fn Numbering.add_ids(edit self, block: Size, old_ids: [PredictorId]) {
  claim @follows(old self, block)

  for old_id in old_ids { @old_ids.push_unique(old_id) }
  @first_blocks.grow_to(@old_ids.size, block)
}

// Whether the stretches, with the file's numbers, use each predictor that the block was first to.
pub spec fn Numbering.are_first_uses_in(self, block: Int, stretches: [Stretch]) -> Bool {
  every id, first in @first_blocks {
    if first == block { has_stretch(stretches, id) }
  }
}

pub fn Numbering.has_first_uses(self, block: Size, stretches: [Stretch]) -> Bool {
  claim if result { @are_first_uses_in(block, stretches) }

  for id, first in @first_blocks {
    if first == block and not stretches.any(stretch => stretch.predictor == id) { return false }
  }

  true
}
