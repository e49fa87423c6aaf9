// What a column's cells look like, apart from how many decimals they show.

pub data Spelling { is_quoted: Bool = false, has_comma: Bool = false, form: Form = :number }

pub table Form    | is_dated: Bool | before_hour: u8 | has_zone: Bool {
  number          | false          | 0               | false
  t_date          | true           | 'T'             | false
  t_date_zone     | true           | 'T'             | true
  space_date      | true           | ' '             | false
  space_date_zone | true           | ' '             | true
}

pub const date_size = "2026-03-02T06:00:00".size
pub const offset_size = "+01:00".size

pub const spelling_count = 4 * Form.all.size

// A file gives a spelling by this number. The plain one is 0.
pub type SpellingId = Int where 0 <= it < spelling_count

pub inline fn Spelling.id(self) -> SpellingId {
  Int(@has_comma) + 2 * Int(@is_quoted) + 4 * Int(@form)
}

pub inline fn Spelling.with_id(id: SpellingId) -> Spelling {
  Spelling { is_quoted: id / 2 % 2 == 1, has_comma: id % 2 == 1, form: Form.all[id / 4] }
}

// The only spelling that this cell could have. One with no decimals is said to have a point.
pub inline fn Spelling.of(cell: [u8], allows_comma: Bool) -> Spelling {
  inside = unquoted(cell)
  Spelling {
    is_quoted: inside is not none,
    has_comma: allows_comma and cell.has(','),
    form: Form.of(inside else cell),
  }
}

inline fn Form.of(text: [u8]) -> Form {
  if text.size < date_size or text[4] != '-' { return :number }
  has_zone = text.ends_with("Z") or text[text.size - offset_size] is '+' | '-'
  if text[10] == 'T' {
    if has_zone { :t_date_zone } else { :t_date }
  } else {
    if has_zone { :space_date_zone } else { :space_date }
  }
}

pub inline fn Spelling.mark(self) -> u8 {
  if @has_comma { ',' } else { '.' }
}

// The cell without its quotes, or none if it lacks them.
pub inline fn Spelling.inside(self, cell: [u8]) -> [u8]? {
  if @is_quoted { unquoted(cell) } else { cell }
}

// What's between a cell's double quotes, if it has them.
pub inline fn unquoted(cell: [u8]) -> [u8]? {
  if cell.size < 2 or cell[0] != '"' or cell[cell.size - 1] != '"' { return none }
  cell[1..cell.size - 1]
}
