// The parts that a pattern is parsed into.

pub const separator: Char = '/'

pub type Segment =
  | literal(Char)
  | any_char  // ?
  | star      // *
