// Turns a file's blocks back into text. `unpack` does that here, and so does `pack`'s check.
import ./block { Decoder }
import ./file_format { Head }
import ./framing
import ./switches { Stretch }

pub type BlockReader { pub readonly head: Head, decoder: Decoder }
  claim @head.is_sound()
  claim @decoder.channels() == @head.layout.notations.size
  claim @decoder.predictor_count() == @head.predictors.size

// Returns none unless the bytes are a head, and nothing more.
pub fn BlockReader.of(bytes: [u8]) -> BlockReader? {
  claim never panics
  claim terminates
  claim if result is some(reader) {
    framing.head_size(bytes) == bytes.size and reader.head.is_sound()
  }

  (head, size) = try file_format.decode_head(bytes)
  if size != bytes.size { return none }
  BlockReader { decoder: Decoder.new(head.layout, head.predictors), head }
}

// Returns the piece of the log that one block's bytes stand for.
pub fn BlockReader.text_of(self, bytes: [u8]) -> List<u8>? {
  claim never panics
  claim terminates
  claim if result is not none { @head.block_size(bytes) == bytes.size }

  (block, size) = try file_format.decode_block(bytes, @head)
  if size != bytes.size { return none }
  @decoder.decode(block) catch _ { none }
}

pub fn BlockReader.stretches_of(self, bytes: [u8]) -> List<Stretch>? {
  (block, _) = try file_format.decode_block(bytes, @head)
  take block.stretches
}
