// Turns a pattern's text into segments.
import ./characters { read_char, read_class }
import ./errors { ParseError }
import ./segments { Segment }

pub fn parse(text: [Char]) -> List<Segment> fails ParseError {
  var segments = List<Segment>(), at: Size = 0
  while at < text.size {
    (segment, end) = read_segment(text, at)
    segments.push(segment)
    at = end
  }

  segments
}

// Returns the segment that starts at `at`, and the position after it.
fn read_segment(text: [Char], at: Size) -> (Segment, Size) {
  match text[at] {
    '?' => (:any_char, at + 1)
    '*' => (:star, at + 1)
    '[' => {
      (class, end) = read_class(text, at)
      (:class(class), end)
    }
    else => {
      (char, end) = read_char(text, at)
      (:literal(char), end)
    }
  }
}
