// The parts that a pattern is parsed into.

pub const separator: Char = '/'

// Both ends are included.
pub data Range { first: Char, last: Char } where first <= last

pub data Class { ranges: List<Range>, is_negated: Bool }

// Braces become forks and jumps, which read nothing and hold the index of a later segment. The list
// is therefore flat, and nothing has to recurse, however deeply the braces are nested.
//
//     {a,b}c    0: fork(3)   1: a   2: jump(5)   3: fork(4)   4: b   5: c
pub type Segment =
  | literal(Char)
  | any_char      // ?
  | class(Class)  // [a-z]
  | star          // *
  | double_star   // **
  | fork(Size)    // Goes on either with the next segment, or with this one.
  | jump(Size)

pub fn Class.has(self, char: Char) -> Bool {
  @ranges.any(range => range.first <= char <= range.last) != @is_negated
}

// Whether every fork and jump leads to a later segment, or to the end.
pub spec fn leads_forward(segments: [Segment]) -> Bool {
  every at, segment in segments {
    if segment is :fork(target) | :jump(target) { at < target <= segments.size }
  }
}

// Whether the first `count` segments are all ordinary characters.
pub spec fn starts_with_literals(segments: [Segment], count: Int) -> Bool {
  count <= segments.size and every at in 0..count { segments[at] is :literal(_) }
}
