// The mistakes that a pattern or a selection can have, and the limit on their bases.

pub type Problem =
  | unclosed_bracket
  | unclosed_brace
  | backward_range
  | unknown_class
  | unfinished_escape

// The position counts the characters before the mistake, so the first character is at 0.
pub data ParseError { problem: Problem, position: Size }

pub ParseError is Shown {
  fn text(self) -> LogLine {
    match @problem {
      :unclosed_bracket => "unclosed [ at position {@position}"
      :unclosed_brace => "unclosed \{ at position {@position}"
      :backward_range => "backward character range at position {@position}"
      :unknown_class => "unknown class name at position {@position}"
      :unfinished_escape => "nothing follows the backslash at position {@position}"
    }
  }
}

pub type EntryProblem =
  | exclusion_first  // Entry 0 is an exclusion, so it could never exclude anything.
  | in_pattern(Problem)

// Entries are numbered from 0. The position is in the entry as it's written, so it counts any `!`.
pub data EntryError { entry: Size, problem: EntryProblem, position: Size }

pub EntryError is Shown {
  fn text(self) -> LogLine {
    match @problem {
      :exclusion_first => "entry {@entry}: an exclusion comes first, at position {@position}"
      :in_pattern(problem) => "entry {@entry}: {ParseError { problem, position: @position }}"
    }
  }
}

// The alternatives have more than `limit` different bases, before any is left out.
pub data TooManyBases { limit: Size }

pub TooManyBases is Shown {
  fn text(self) -> LogLine { "the pattern has more than {@limit} different bases" }
}
