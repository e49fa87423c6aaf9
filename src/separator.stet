// What comes between the cells of a line. Quotes don't hide it.
import masks

// A file gives one by its position here.
pub table Separator | text: Str {
  comma             | ","
  comma_space       | ", "
  semicolon         | ";"
  semicolon_space   | "; "
  tab               | "\t"
}

pub fn Separator.allows_decimal_comma(self) -> Bool { @text[0] != ',' }

inline fn Separator.has_space(self) -> Bool { @text.size > 1 }

pub fn Separator.is_in(self, text: [u8]) -> Bool {
  text.has(@text[@text.size - 1]) and text.contains(@text)
}

pub inline fn Separator.count_in(self, line: [u8]) -> Size {
  first = @text[0]
  if not @has_space() { return line.count(byte => byte == first) }

  var count: Size = 0
  for at in 1..line.size { count += Int(line[at - 1] == first and line[at] == ' ') }
  count
}

// Returns the first cell, and the rest if there are more.
pub inline fn Separator.cut(self, line: [u8]) -> ([u8], [u8]?) {
  (first, size) = (@text[0], @text.size)

  // Cells are too short for a call of `find` to pay.
  for at, byte in line {
    if byte == first and (size == 1 or line.get(at + 1) == ' ') {
      return (line[..at], line[at + size..])
    }
  }

  (line, none)
}

// Finds separators in a text, 64 bytes at a time.
pub type Finder { byte: u8, has_space: Bool, last_chunk: u64 = 0 }

pub inline fn Separator.finder(self) -> Finder {
  Finder { byte: @text[0], has_space: @has_space() }
}

// Returns a bit for each byte of the text's next chunk that ends a separator.
pub inline fn Finder.ends_in(edit self, chunk: [u8; 64]) -> u64 {
  byte = @byte
  starts = masks.bitmask_x64(k => chunk[k] == byte)
  if not @has_space { return starts }
  before = replace(edit @last_chunk, starts)
  ((starts <<% 1) | (before >> 63)) & masks.bitmask_x64(k => chunk[k] == ' ')
}
