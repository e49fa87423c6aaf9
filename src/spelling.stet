// What a column's cells look like, apart from how many decimals they show.

pub data Spelling { is_quoted: Bool = false, has_comma: Bool = false }

pub const spelling_count = 4

// A file gives a spelling by this number. The plain one is 0.
pub type SpellingId = Int where 0 <= it < spelling_count

pub inline fn Spelling.id(self) -> SpellingId { Int(@has_comma) + 2 * Int(@is_quoted) }

pub inline fn Spelling.with_id(id: SpellingId) -> Spelling {
  Spelling { is_quoted: id / 2 % 2 == 1, has_comma: id % 2 == 1 }
}

// The only spelling that this cell could have. One with no decimals is said to have a point.
pub inline fn Spelling.of(cell: [u8], allows_comma: Bool) -> Spelling {
  Spelling { is_quoted: unquoted(cell) is not none, has_comma: allows_comma and cell.has(',') }
}

pub inline fn Spelling.mark(self) -> u8 {
  if @has_comma { ',' } else { '.' }
}

// The cell without its quotes, or none if it lacks them.
pub inline fn Spelling.inside(self, cell: [u8]) -> [u8]? {
  if @is_quoted { unquoted(cell) } else { cell }
}

// What's between a cell's double quotes, if it has them.
pub inline fn unquoted(cell: [u8]) -> [u8]? {
  if cell.size < 2 or cell[0] != '"' or cell[cell.size - 1] != '"' { return none }
  cell[1..cell.size - 1]
}
