// Some bytes of a log or a packed file, or some rows of a grid, from `start` up to just before
// `end`.
pub data Span { start: Size, end: Size }
