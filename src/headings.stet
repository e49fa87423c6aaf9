// What `show` calls a log's columns.
import ./notation { Notation }
import ./sheet { Column, Sheet }
import ./spelling { unquoted }
import ./strays

// Goes by the sheet that the log starts with. A column with no heading is called by its number.
pub fn names_in(first: Sheet, notations: [Notation]) -> List<Text> {
  proved require first.columns.size == notations.size
  claim never panics
  claim terminates
  claim result.size == notations.size

  List.filled_by(
    notations.size,
    channel => heading(first.columns[channel], notations[channel]) else "column{channel + 1}",
  )
}

// Spreadsheets start a file with this, even before a quote.
const byte_order_mark = "\u{feff}"

// The text of a column's first cell, without quotes around it, if it's a name that's safe to print.
fn heading(column: Column, notation: Notation) -> Text? {
  first = try column.dropouts.first()
  if first.start > 0 or strays.starts_with_stray(column, notation) { return none }

  cell = first.text.strip_prefix(byte_order_mark) else first.text[..]
  name = try (unquoted(cell) else cell).utf8()
  if name.is_empty() or name.chars.any(c => c.is_unsafe_to_print()) { none } else { name }
}
