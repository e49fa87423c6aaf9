// Counts of a whole log's lines, rows and cells. The claims that `show` never panics leave out
// `plus`, so that this is the only place where a count can overflow.

pub fn plus(count: Int, more: Int) -> Int {
  count.checked_add(more) else panic("no file that fits on a disk has 2^63 lines")
}

pub fn line_count(text: [u8]) -> Size { text.count(byte => byte == '\n') }
