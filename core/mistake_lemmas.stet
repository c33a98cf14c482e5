// What follows from the grammar for mistakes that anyone can see in a pattern. These describe a
// mistake without the grammar's help, so that a slip in both it and the parser is still caught.
import ./errors { ParseError }
import ./grammar { max_size, member_at, members_from, piece_at, tokens_from }

// There's a [ here that isn't escaped, and no ] after it.
pub spec fn is_open_bracket(text: [Char], at: Int) -> Bool {
  text.get(at) == '['
    and text.get(at - 1) != '\\'
    and every later in at..text.size { text[later] != ']' }
}

// There's a { here that isn't escaped, and no } after it. Nor is there a ], so it's in no class.
pub spec fn is_open_brace(text: [Char], at: Int) -> Bool {
  text.get(at) == '{'
    and text.get(at - 1) != '\\'
    and every later in at..text.size { text[later] is not ('}' | ']') }
}

// There's a [ at `open`, and its name ends at `slash` before any ]. Neither is escaped, and there's
// no negated class that they could be in.
pub spec fn is_open_at_slash(text: [Char], open: Int, slash: Int) -> Bool {
  0 <= open < slash < text.size
    and text[open] == '['
    and text[slash] == '/'
    and text.get(open - 1) != '\\'
    and text[slash - 1] != '\\'
    and (every between in open..slash { text[between] != ']' })
    and every at in 0..=open { not (text[at] == '[' and text[at + 1] is '!' | '^') }
}

// The first class starts just before `at`, with a range such as z-a, with no escape before it.
pub spec fn is_backward_range(text: [Char], at: Int) -> Bool {
  1 <= at
    and at + 2 < text.size
    and text[at - 1] == '['
    and text[at + 1] == '-'
    and text[at] > text[at + 2]
    and text[at] is not ('!' | '^' | '\\')
    and text[at + 2] is not (']' | '\\')
    and every earlier in 0..at - 1 { text[earlier] is not ('[' | '\\') }
}

// The text at the mistake's position is what the mistake complains of.
pub spec fn points_at_cause(text: [Char], mistake: ParseError) -> Bool {
  at = mistake.position
  match mistake.problem {
    :unclosed_bracket => text.get(at) == '['
    :unclosed_brace => text.get(at) == '{'
    :unknown_class => text.get(at) == '[' and text.get(at + 1) == ':'
    :unfinished_escape => text.get(at) == '\\' and at == text.size - 1
    :backward_range => {
      dash = if text.get(at) == '\\' { at + 2 } else { at + 1 }
      last = if text.get(dash + 1) == '\\' { dash + 2 } else { dash + 1 }
      last < text.size and text[dash] == '-' and text[dash - 1] > text[last]
    }
  }
}

pub proof fn open_brackets_fail(text: [Char], at: Int, depth: Int, outermost: Size, open: Int) {
  require 0 <= at <= text.size <= max_size, depth >= 0
  require is_open_bracket(text, open) or is_open_brace(text, open)
  require at <= open or (depth > 0 and is_open_brace(text, open))
  decreases text.size - at

  claim tokens_from(text, at, depth, outermost) fails _

  if at == text.size { return }
  if text[at] == '{' {
    open_brackets_fail(text, at + 1, depth + 1, if depth > 0 { outermost } else { at }, open)
  } else if text[at] is ',' | '}' and depth > 0 {
    open_brackets_fail(
      text,
      at + 1,
      if text[at] == '}' { depth - 1 } else { depth },
      outermost,
      open,
    )
  } else if piece_at(text, at) returns (_, end) {
    open_brackets_fail(text, end, depth, outermost, open)
  }
}

pub proof fn open_names_fail(
  text: [Char],
  at: Int,
  depth: Int,
  outermost: Size,
  open: Int,
  slash: Int,
) {
  require 0 <= at <= open, text.size <= max_size, is_open_at_slash(text, open, slash)
  decreases text.size - at

  claim tokens_from(text, at, depth, outermost) fails _

  if text[at] == '{' {
    open_names_fail(text, at + 1, depth + 1, if depth > 0 { outermost } else { at }, open, slash)
  } else if text[at] is ',' | '}' and depth > 0 {
    open_names_fail(text, at + 1, depth - Int(text[at] == '}'), outermost, open, slash)
  } else if piece_at(text, at) returns (_, end) {
    open_names_fail(text, end, depth, outermost, open, slash)
  }
}

pub proof fn backward_ranges_fail(text: [Char], at: Int, depth: Int, outermost: Size, range: Int) {
  require 0 <= at < range, text.size <= max_size, is_backward_range(text, range)
  decreases text.size - at

  claim tokens_from(text, at, depth, outermost) fails mistake
    and mistake.problem == :backward_range
    and mistake.position == range

  if text[at] == '{' {
    backward_ranges_fail(text, at + 1, depth + 1, if depth > 0 { outermost } else { at }, range)
  } else if text[at] is ',' | '}' and depth > 0 {
    backward_ranges_fail(
      text,
      at + 1,
      if text[at] == '}' { depth - 1 } else { depth },
      outermost,
      range,
    )
  } else if piece_at(text, at) returns (_, end) {
    backward_ranges_fail(text, end, depth, outermost, range)
  }
}

proof fn members_point_at_cause(text: [Char], start: Int, at: Int) {
  require 0 <= start < at, start < text.size <= max_size, text[start] == '['
  decreases text.size - at

  claim if members_from(text, start, at) fails mistake { points_at_cause(text, mistake) }

  if at < text.size and member_at(text, at) returns (_, next) {
    members_point_at_cause(text, start, next)
  }
}

pub proof fn mistakes_point_at_cause(text: [Char], at: Int, depth: Int, outermost: Size) {
  require 0 <= at <= text.size <= max_size, if depth > 0 { text.get(outermost) == '{' }
  decreases text.size - at

  claim if tokens_from(text, at, depth, outermost) fails mistake { points_at_cause(text, mistake) }

  if at == text.size { return }
  if text[at] == '[' {
    members_point_at_cause(text, at, grammar.first_member(text, at))
  }

  if text[at] == '{' {
    mistakes_point_at_cause(text, at + 1, depth + 1, if depth > 0 { outermost } else { at })
  } else if text[at] is ',' | '}' and depth > 0 {
    mistakes_point_at_cause(
      text,
      at + 1,
      if text[at] == '}' { depth - 1 } else { depth },
      outermost,
    )
  } else if piece_at(text, at) returns (_, end) {
    mistakes_point_at_cause(text, end, depth, outermost)
  }
}
