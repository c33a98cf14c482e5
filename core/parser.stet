// Turns a pattern's text into segments.
import ./segments { Segment }

// Each position counts the characters before the mistake, so the first character is at 0.
pub data ParseError { problem: Problem, position: Size }

pub table Problem   | message: Str {
  unfinished_escape | "nothing follows the backslash"
}

pub ParseError is Shown {
  fn text(self) -> Text { "{@problem.message} at position {@position}" }
}

pub fn parse(text: [Char]) -> List<Segment> fails ParseError {
  var segments = List<Segment>(), at: Size = 0
  while at < text.size {
    (segment, end) = read_segment(text, at)
    segments.push(segment)
    at = end
  }

  segments
}

// Returns the segment that starts at `at`, and the position after it.
fn read_segment(text: [Char], at: Size) -> (Segment, Size) {
  match text[at] {
    '?' => (:any_char, at + 1)
    '*' => (:star, at + 1)
    else => {
      (char, end) = read_char(text, at)
      (:literal(char), end)
    }
  }
}

// Returns the character at `at`, which may be escaped, and the position after it.
fn read_char(text: [Char], at: Size) -> (Char, Size) {
  if text[at] != '\\' { return (text[at], at + 1) }
  escaped = text.get(at + 1) else fail ParseError { problem: :unfinished_escape, position: at }
  (escaped, at + 2)
}
