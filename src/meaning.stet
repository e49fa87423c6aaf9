// What a whole file stands for. Only claims use these definitions: `packer` is proved to write a
// file that stands for the log, and `unpacker` to find the blocks that are defined here.
import crc
import ./archive { has_stretch }
import ./block { are_cheapest_for }
import ./block_reader { BlockReader }
import ./file_format { Head, checksum_size, signature_size }
import ./framing
import ./switches { Stretch }

// Whether the file is accepted, and its blocks' texts make up the log.
pub spec fn unpacks_to(file: [u8], log: [u8]) -> Bool {
  is_sound(file)
    and reader_of(file) is some(reader)
    and text_of(file, reader, reader.head.block_count) == log
}

// Whether each predictor in the file is used by a stretch of some block.
pub spec fn uses_every_predictor(file: [u8]) -> Bool {
  reader_of(file) is some(reader) and every id in 0..reader.head.predictors.size {
    any number in 0..reader.head.block_count { has_stretch(stretches_of(file, reader, number), id) }
  }
}

// Whether no other stretches would cost less than each block's, with the predictors in the file.
pub spec fn has_cheapest_switches(file: [u8]) -> Bool {
  reader_of(file) is some(reader) and every number in 0..reader.head.block_count {
    block_text(file, reader, number) is some(text)
      and are_cheapest_for(
        stretches_of(file, reader, number),
        text,
        reader.head.layout,
        reader.head.predictors,
      )
  }
}

// Whether the file passes all that's checked before anything is written.
pub spec fn is_sound(file: [u8]) -> Bool {
  file_format.is_signed(file)
    and has_right_checksum(file)
    and reader_of(file) is some(reader)
    and block_start(file, reader.head, reader.head.block_count) == file.size - checksum_size
}

pub spec fn has_right_checksum(file: [u8]) -> Bool {
  end = file.size - checksum_size
  end >= 0 and little_endian(file[end..]) == crc.crc32_of(0, file[..end])
}

// The bytes from `start` up to the checksum.
pub spec fn rest_of(file: [u8], start: Int) -> [u8] {
  if 0 <= start <= file.size - checksum_size { file[start..file.size - checksum_size] } else { [] }
}

pub spec fn reader_of(file: [u8]) -> BlockReader? {
  size = try framing.head_size(rest_of(file, signature_size))
  if size < 0 or signature_size + size > file.size or size > 1 << 48 { return none }
  BlockReader.of(file[signature_size..signature_size + size])
}

// Where the block with this number starts, which is where the one before it ends.
pub spec fn block_start(file: [u8], head: Head, number: Int) -> Int? {
  decreases number

  if number <= 0 {
    return signature_size + try framing.head_size(rest_of(file, signature_size))
  }

  start = try block_start(file, head, number - 1)
  start + try head.block_size(rest_of(file, start))
}

pub spec fn block_bytes(file: [u8], head: Head, number: Int) -> [u8] {
  start = block_start(file, head, number) else return []
  end = block_start(file, head, number + 1) else return []
  if 0 <= start <= end <= file.size { file[start..end] } else { [] }
}

// What the first few blocks unpack to.
pub spec fn text_of(file: [u8], reader: BlockReader, count: Int) -> [u8]? {
  decreases count

  if count <= 0 { return [] }
  (try text_of(file, reader, count - 1)) + (try block_text(file, reader, count - 1))
}

pub spec fn block_text(file: [u8], reader: BlockReader, number: Int) -> [u8]? {
  bytes = block_bytes(file, reader.head, number)
  if bytes.size > 1 << 48 { none } else { reader.text_of(bytes) }
}

pub spec fn stretches_of(file: [u8], reader: BlockReader, number: Int) -> [Stretch] {
  bytes = block_bytes(file, reader.head, number)
  if bytes.size > 1 << 48 { [] } else { reader.stretches_of(bytes) else [] }
}

pub proof fn no_block_follows_a_bad_one(file: [u8], head: Head, bad: Int, number: Int) {
  require 0 <= bad <= number, block_start(file, head, bad) is none
  decreases number
  claim block_start(file, head, number) is none

  if number > bad { no_block_follows_a_bad_one(file, head, bad, number - 1) }
}

// Damage to any one byte is always refused.
pub proof fn a_changed_byte_is_refused(file: [u8], at: Int, byte: u8) {
  require is_sound(file), 0 <= at < file.size, byte != file[at]
  claim not is_sound(file.with_item_at(at, byte))

  damaged = file.with_item_at(at, byte)
  end = file.size - checksum_size
  if at < end {
    crc.crc32_shows_change(0, file[..end], at, byte)
  } else {
    prove little_endian(damaged[end..]) != little_endian(file[end..])
  }
}
