// Parses a piece of a log into the same sheet that `Layout.parse` would make, only faster.
//
// It takes a window of whole lines at a time, finds where its cells start, and then reads a column
// at a time in vectors. An unusual cell, or a window with a line that isn't a row, is left to the
// plain code.
import masks
import ./cell_tile { CellTile, TileRows, tile_rows }
import ./separator { Separator }
import ./sheet { Column, Layout, Sheet, max_channels }
import ./strays

const place_limit = 8192
const window_size = place_limit - 128
const margin = 24  // A cell is loaded by its end, so a load may begin before the window's text.

type Place = u16 where it < place_limit

type WindowText = [u8; margin + place_limit]
type Stride = Int where 1 <= it <= max_channels

type LineWindow {
  text: WindowText = [0; margin + place_limit],
  starts: [Place; place_limit] = [0; place_limit],  // Where each cell starts, and then the end.
  has_minus: Bool = false,
  tile: CellTile = CellTile {},
}

pub fn parse(layout: Layout, text: [u8]) -> Sheet {
  var sheet = layout.empty_sheet(), window = Box.of(LineWindow {}), rest = text
  most_rows = min(count_lines(text), text.size / sheet.columns.size)
  for edit column in sheet.columns { column.levels.reserve_exact(most_rows) }
  while not rest.is_empty() {
    end = rest.first_items(window_size).find_last('\n') else rest.find_or_end('\n')
    lines = rest.first_items(end + 1)
    rest = rest[lines.size..]
    if window.load(layout, lines) is some(rows) {
      for channel, edit column in sheet.columns { window.read(layout, channel, rows, edit column) }
      sheet.rows += rows
    } else {
      sheet.add_lines(layout, lines)
    }
  }

  strays.recover(edit sheet, layout)
  sheet
}

simd fn count_lines(text: [u8]) -> Int {
  var count = 0
  for at in 0..text.size / 64 {
    chunk = text.chunk(at, 64)
    count += masks.bitmask_x64(k => chunk[k] == '\n').count_ones()
  }

  count + text.last_items(text.size % 64).count(byte => byte == '\n')
}

// Returns how many rows there are, or none unless every line is one.
fn LineWindow.load(edit self, layout: Layout, lines: [u8]) -> Size? {
  if lines.size > window_size or not lines.ends_with("\n") { return none }
  padded = lines.size.round_up(64)
  @text[margin..margin + lines.size].copy_from(lines)
  @text[margin + lines.size..margin + padded].fill(0)
  (cells, rows) = find_starts(@text[margin..margin + padded], layout.separator, edit @starts)
  @has_minus = lines.has('-')

  channels = layout.notations.size
  if cells != rows * channels { return none }
  (ending, mask) = if layout.has_crlf { (0x0a0d, 0xffff) } else { (0x0a00, 0xff00) }
  for row in 1..=rows {
    if Int(@text.load_le16(margin + @starts[row * channels] - 2)) & mask != ending { return none }
  }

  rows
}

// Returns how many cells and lines there are.
simd fn find_starts(
  text: [u8],
  separator: Separator,
  edit starts: [Place; place_limit],
) -> (Size, Size) {
  require text.size <= window_size

  var cells: Size = 0, lines: Size = 0, finder = separator.finder()
  for at in 0..text.size / 64 {
    var chunk = [u8(0); 64]
    for k in 0..64 { chunk[k] = text[64 * at + k] }
    line_ends = masks.bitmask_x64(k => chunk[k] == '\n')
    var ends = line_ends | finder.ends_in(chunk)
    count = ends.count_ones()

    // A fixed count needs no branch, and the next chunk overwrites what's to spare.
    edit found = starts[cells + 1..cells + 65]
    for i in 0..14 { found[i] = next_start(64 * at, edit ends) }
    for i in 14..count { found[i] = next_start(64 * at, edit ends) }
    (cells, lines) = (cells + count, lines + line_ends.count_ones())
  }

  (cells, lines)
}

inline fn next_start(chunk_start: Int, edit ends: u64) -> Place {
  start = chunk_start + masks.first_set_bit(ends) + 1
  ends = masks.clear_first_set_bit(ends)
  u16(start)
}

// Adds a channel's cells to its column.
fn LineWindow.read(edit self, layout: Layout, channel: Int, rows: Size, edit column: Column) {
  notation = layout.notations[channel]
  stride = layout.notations.size
  ending = layout.ending(channel).size
  var row: Size = 0
  while row < rows {
    // Vectors need the origin, which is the first reading, and can't follow anchors.
    if column.origin is none
        or not column.anchors.is_empty()
        or notation.places > cell_tile.max_places {
      column.add(notation, cell_text(@text, @starts[row * stride + channel..], ending))
      row += 1
    } else {
      row += @read_tile(layout, channel, row, min(rows - row, tile_rows), edit column)
    }
  }
}

// Returns how many of the cells it added, which is all of them unless one is an anchor.
inline fn LineWindow.read_tile(
  edit self,
  layout: Layout,
  channel: Int,
  start: Size,
  count: TileRows,
  edit column: Column,
) -> TileRows {
  notation = layout.notations[channel]
  stride = layout.notations.size
  ending = layout.ending(channel).size
  after_digits = ending + Int(notation.spelling.is_quoted)
  starts = @starts[start * stride + channel..]
  gather(@text, starts, stride, after_digits, count, edit @tile)
  if notation.spelling.is_quoted { unquote(@text, starts, stride, count, edit @tile) }
  if not @has_minus and @tile.is_short(count, notation, column.base()) {
    @tile.read_short(count, notation)
  } else {
    gather_high(@text, starts, stride, after_digits, count, edit @tile)
    @tile.read_long(count, notation, column.base())
  }

  first_row = column.levels.size
  column.levels.extend(@tile.levels[..count])
  var row = @tile.is_unusual[..count].find_or_end(1)
  while row < count {
    column.set(first_row + row, notation, cell_text(@text, starts[row * stride..], ending))
    if not column.anchors.is_empty() {
      column.levels.truncate(first_row + row + 1)
      return row + 1
    }

    row += 1 + @tile.is_unusual[row + 1..count].find_or_end(1)
  }

  count
}

// How many bytes come between a cell, or its digits, and the next.
type Ending = Int where 1 <= it <= 3

fn cell_text(text: WindowText, starts: [Place], ending: Ending) -> [u8] {
  text[margin + starts[0]..margin + starts[1] - ending]
}

simd fn gather(
  text: WindowText,
  starts: [Place],
  stride: Stride,
  ending: Ending,
  rows: TileRows,
  edit tile: CellTile,
) {
  require (rows - 1) * stride + 2 <= starts.size

  words = text[margin - ending - 8..][..place_limit + 8]
  for row in 0..rows {
    next = starts[row * stride + 1]
    tile.low.store_le64(8 * row, words.load_le64(next))
    tile.sizes[row] = next -% starts[row * stride] -% u16(ending)
  }
}

// The sizes so far leave out just a closing quote. A cell that lacks a quote is made empty, and so
// unusual.
fn unquote(text: WindowText, starts: [Place], stride: Stride, rows: TileRows, edit tile: CellTile) {
  for row in 0..rows {
    (start, size) = (margin + starts[row * stride], Int(i16.wrap(tile.sizes[row])))
    is_quoted = size > 0 and text[start] == '"' and text[start + size] == '"'
    tile.sizes[row] = if is_quoted { u16(size - 1) } else { 0 }
  }
}

fn gather_high(
  text: WindowText,
  starts: [Place],
  stride: Stride,
  ending: Ending,
  rows: TileRows,
  edit tile: CellTile,
) {
  require (rows - 1) * stride + 2 <= starts.size

  words = text[margin - ending - 16..][..place_limit + 8]
  for row in 0..rows { tile.high[row] = words.load_le64(starts[row * stride + 1]) }
}
