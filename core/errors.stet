// The mistakes that a pattern can have.

pub table Problem   | message: Literal {
  unclosed_bracket  | "unclosed ["
  unclosed_brace    | "unclosed \{"
  backward_range    | "backward character range"
  unknown_class     | "unknown class name"
  unfinished_escape | "nothing follows the backslash"
}

// The position counts the characters before the mistake, so the first character is at 0.
pub data ParseError { problem: Problem, position: Size }

pub ParseError is Shown {
  fn text(self) -> LogLine { "{@problem.message} at position {@position}" }
}
