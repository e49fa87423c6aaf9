// Packs a whole log, and unpacks it.
import ./guessing { guess_layout }
import ./archive { Archive }
import ./file_format { Refusal }
import ./grid { Grid }
import ./scanning
import ./sheet { Layout }
import ./training

// A long log's layout and predictors come from evenly spaced pieces of it.
const sample_pieces = 64
const piece_size = 32 * 1024

pub fn pack(log: [u8]) -> List<u8> {
  claim unpacks_to(result, log)

  sample = sample_of(log, sample_pieces, piece_size)
  layout = guess_layout(sample)
  sheet = scanning.parse(layout, sample)
  scale = max(log.size / max(sample.size, 1), 1)
  predictors = training.train(Grid.of(sheet.rows, sheet.columns), scale)
  file = file_format.encode(Archive.encode(log, layout, predictors))

  // The log may be deleted once it's packed, so a bug has to show now and not years later.
  if not unpacks_to(file, log) { panic("the packed log doesn't unpack to the original") }
  file
}

// Passes the log to `add` in order. A file that fails its checksum is refused before any of it is.
pub fn unpack<E>(file: [u8], add: fn([u8]) fails E) {
  file_format.decode(file).decode(add) catch archive.InvalidBlock(_) { fail Refusal.malformed }
}

fn unpacks_to(file: [u8], log: [u8]) -> Bool {
  var rest = log, is_same = true
  unpack(file, text => {
    if rest.strip_prefix(text) is some(after) { rest = after } else { is_same = false }
  }) catch _ {
    return false
  }

  is_same and rest.is_empty()
}

// Returns all of a short log, or else the whole lines of each piece.
fn sample_of(log: [u8], pieces: Size, size: Size) -> List<u8> {
  if log.size <= pieces * size { return copy log }

  var sample = List<u8>()
  for i in 0..pieces {
    piece = log[log.size / pieces * i..][..size]
    end = piece.find_last('\n') else continue
    sample.extend(piece[piece.find_or_end('\n') + 1..end + 1])
  }

  sample
}
