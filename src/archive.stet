// A packed log: one layout and one set of predictors, and the blocks that share them.
import parallel
import ./block { Block, Decoder, Encoder, max_text_size }
import ./predictor { Predictor }
import ./sheet { Layout }
import ./switches { PredictorId, Stretch }

pub data Archive { layout: Layout, predictors: List<Predictor>, blocks: List<Block> }

// Each block starts a new stretch, so the cheapest switches for each are the cheapest for the log.
pub fn Archive.encode(
  log: [u8],
  layout: Layout,
  predictors: [Predictor],
  block_size: Size = max_text_size,
) -> Archive {
  claim uses_every_predictor(result)

  encoder = Encoder.new(layout, predictors)
  var blocks = parallel.map(split(log, block_size), text => encoder.encode(text))
  used = renumber(edit blocks)
  Archive { layout, predictors: used.map(id => copy predictors[id]), blocks }
}

// Cuts the log after whole lines, unless a line is too long for a block.
fn split(log: [u8], block_size: Size) -> List<[u8]> {
  require block_size > 0

  var pieces = List<[u8]>(), rest = log
  while rest.size > block_size {
    end = (rest[..block_size].find_last('\n') else block_size - 1) + 1
    pieces.push(rest[..end])
    rest = rest[end..]
  }

  if not rest.is_empty() { pieces.push(rest) }
  pieces
}

pub spec fn uses_every_predictor(archive: Archive) -> Bool {
  every id in 0..archive.predictors.size { is_used(archive.blocks, id) }
}

spec fn is_used(blocks: [Block], id: Int) -> Bool {
  any block in blocks { has_stretch(block.stretches, id) }
}

spec fn has_stretch(stretches: [Stretch], id: Int) -> Bool {
  any stretch in stretches { stretch.predictor == id }
}

// Whether the stretches have the same rows and the same predictors, given each new number's old
// one.
spec fn is_renumbered(after: [Stretch], before: [Stretch], old_ids: [PredictorId]) -> Bool {
  after.size == before.size and every i, stretch in after {
    stretch.start == before[i].start
      and stretch.end == before[i].end
      and stretch.predictor < old_ids.size
      and old_ids[stretch.predictor] == before[i].predictor
  }
}

// Numbers the predictors in the order that they're first used, and returns their old numbers.
fn renumber(edit blocks: List<Block>) -> List<PredictorId> {
  claim every id in 0..result.size { is_used(blocks, id) }
  claim blocks.size == old blocks.size
  claim every i, block in blocks {
    is_renumbered(block.stretches, (old blocks)[i].stretches, result)
  }

  var old_ids = List<PredictorId>()
  for at in 0..blocks.size {
    invariant every id in 0..old_ids.size { is_used(blocks[..at], id) }

    renumber_stretches(edit blocks[at].stretches, edit old_ids)
  }

  old_ids
}

fn renumber_stretches(edit stretches: List<Stretch>, edit old_ids: List<PredictorId>) {
  claim (old old_ids).is_prefix_of(old_ids)
  claim every id in (old old_ids).size..old_ids.size { has_stretch(stretches, id) }
  claim is_renumbered(stretches, old stretches, old_ids)

  for at in 0..stretches.size {
    invariant every id in (old old_ids).size..old_ids.size { has_stretch(stretches[..at], id) }

    new_id = old_ids.find(stretches[at].predictor) else old_ids.size
    if new_id == old_ids.size { old_ids.push(stretches[at].predictor) }
    stretches[at].predictor = u8(new_id)
  }
}

pub data InvalidBlock {}

// Passes the log to `add` in order, a block at a time. A few blocks are decoded side by side.
pub fn Archive.decode<E>(self, add: fn([u8]) fails E) {
  decoder = Decoder.new(@layout, @predictors)
  for batch in @blocks.chunks(16) {
    texts = parallel.map(batch, block => decoder.decode(block)) catch _ { fail InvalidBlock {} }
    for text in texts { add(text) }
  }
}
