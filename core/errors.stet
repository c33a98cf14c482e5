// The mistakes that a pattern can have, and the limit on its bases.

pub type Problem =
  | unclosed_bracket
  | unclosed_brace
  | backward_range
  | unknown_class
  | unfinished_escape

// The position counts the characters before the mistake, so the first character is at 0.
pub data ParseError { problem: Problem, position: Size }

pub ParseError is Shown {
  fn text(self) -> LogLine {
    match @problem {
      :unclosed_bracket => "unclosed [ at position {@position}"
      :unclosed_brace => "unclosed \{ at position {@position}"
      :backward_range => "backward character range at position {@position}"
      :unknown_class => "unknown class name at position {@position}"
      :unfinished_escape => "nothing follows the backslash at position {@position}"
    }
  }
}

// The alternatives have more than `limit` different bases, before any is left out.
pub data TooManyBases { limit: Size }

pub TooManyBases is Shown {
  fn text(self) -> LogLine { "the pattern has more than {@limit} different bases" }
}
