// The parts that a pattern is parsed into.

pub const separator: Char = '/'

// Both ends are included.
pub data Range { first: Char, last: Char } where first <= last

pub data Class { ranges: List<Range>, is_negated: Bool }

pub type Segment =
  | literal(Char)
  | any_char      // ?
  | class(Class)  // [a-z]
  | star          // *

pub fn Class.has(self, char: Char) -> Bool {
  @ranges.any(range => range.first <= char <= range.last) != @is_negated
}
