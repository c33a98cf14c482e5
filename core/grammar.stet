// How a pattern's text is read, and which mistake it has. This is never compiled, and the parser is
// proved to agree with it. A function that reads one part also returns the position after it.
import ./errors { ParseError }
import ./named_classes { NamedClass }
import ./segments { Class, Range, Segment }

// No list in a running program is longer than this.
pub const max_size = 1 << 48

// A brace or a comma that has its special meaning, or else a segment that stands for characters.
pub spec type Token = open | comma | close | piece(Segment)

// Reads a whole pattern, or fails with the mistake that has to be reported.
pub spec fn tokens_of(text: [Char]) -> [Token] fails ParseError {
  require text.size <= max_size

  tokens_from(text, 0, 0, 0)
}

// At `at`, there are `depth` braces open, and if there are any, the first is at `outermost`.
pub spec fn tokens_from(text: [Char], at: Int, depth: Int, outermost: Size) -> [Token]
    fails ParseError {
  require 0 <= at <= text.size <= max_size
  decreases text.size - at
  claim if succeeds {
    result.size <= text.size - at
      and every token in result { token is not :piece(:fork(_) | :jump(_)) }
  }

  if at == text.size {
    if depth > 0 {
      fail ParseError { problem: :unclosed_brace, position: outermost }
    }

    return []
  }

  match text[at] {
    '{' => [Token.open]
      + tokens_from(text, at + 1, depth + 1, if depth > 0 { outermost } else { at })
    ',' if depth > 0 => [Token.comma] + tokens_from(text, at + 1, depth, outermost)
    '}' if depth > 0 => [Token.close] + tokens_from(text, at + 1, depth - 1, outermost)
    else => {
      (segment, end) = piece_at(text, at)
      [Token.piece(segment)] + tokens_from(text, end, depth, outermost)
    }
  }
}

// A wildcard, a class or a character. Any run of two stars or more is one wildcard.
pub spec fn piece_at(text: [Char], at: Int) -> (Segment, Int) fails ParseError {
  opaque

  require 0 <= at < text.size <= max_size
  claim if succeeds {
    at < result.1 <= text.size and result.0 is not (:fork(_) | :jump(_))
  }

  match text[at] {
    '?' => (:any_char, at + 1)
    '*' if text.get(at + 1) != '*' => (:star, at + 1)
    '*' => (:double_star, at + (text[at..].find_where(char => char != '*') else (text.size - at)))
    '[' => {
      (class, end) = class_at(text, at)
      (:class(class), end)
    }
    else => {
      (char, end) = char_at(text, at)
      (:literal(char), end)
    }
  }
}

// A character, or a backslash and the character that it escapes.
pub spec fn char_at(text: [Char], at: Int) -> (Char, Int) fails ParseError {
  require 0 <= at < text.size <= max_size

  if text[at] != '\\' { return (text[at], at + 1) }
  if at + 1 == text.size {
    fail ParseError { problem: :unfinished_escape, position: at }
  }

  (text[at + 1], at + 2)
}

// The class whose [ is at `start`. No class matches a slash, so one that lists a slash is taken to
// have lost its ].
pub spec fn class_at(text: [Char], start: Int) -> (Class, Int) fails ParseError {
  require 0 <= start < text.size <= max_size

  (ranges, end) = members_from(text, start, first_member(text, start))
  is_negated = first_member(text, start) == start + 2
  if not is_negated and has_unescaped_slash(text, start + 1, end) {
    fail ParseError { problem: :unclosed_bracket, position: start }
  }

  (Class { ranges, is_negated }, end)
}

pub spec fn has_unescaped_slash(text: [Char], at: Int, end: Int) -> Bool {
  require 0 <= at, end <= text.size
  decreases end - at
  claim every slash in at..end {
    if text[slash] == '/' and text.get(slash - 1) != '\\' { result }
  }

  if at >= end { return false }
  text[at] == '/' or has_unescaped_slash(text, at + if text[at] == '\\' { 2 } else { 1 }, end)
}

pub spec fn first_member(text: [Char], start: Int) -> Int {
  if text.get(start + 1) is some('!' | '^') { start + 2 } else { start + 1 }
}

// The members of that class, from `at` to its ].
pub spec fn members_from(text: [Char], start: Int, at: Int) -> ([Range], Int) fails ParseError {
  require 0 <= start < at, start < text.size <= max_size
  decreases text.size - at
  claim if succeeds {
    result.0.size < result.1 - at and text.get(result.1 - 1) == ']'
  }

  if at >= text.size {
    fail ParseError { problem: :unclosed_bracket, position: start }
  }

  if text[at] == ']' and at != first_member(text, start) { return ([], at + 1) }
  (ranges, next) = member_at(text, at)
  (others, end) = members_from(text, start, next)
  (ranges + others, end)
}

// One member of a class, which is a name such as [:digit:], a range or a character.
pub spec fn member_at(text: [Char], at: Int) -> ([Range], Int) fails ParseError {
  opaque

  require 0 <= at < text.size <= max_size
  claim if succeeds {
    1 <= result.0.size <= result.1 - at and result.1 <= text.size
  }

  if name_at(text, at) is some(name) {
    named = NamedClass.from_name(Text.from_chars(name))
      else fail ParseError { problem: :unknown_class, position: at }

    return (named.ranges, at + name.size + 4)
  }

  (first, next) = char_at(text, at)
  if next + 1 < text.size and text[next] == '-' and text[next + 1] != ']' {
    (last, end) = char_at(text, next + 1)
    if first > last { fail ParseError { problem: :backward_range, position: at } }
    return ([Range { first, last }], end)
  }

  ([Range { first, last: first }], next)
}

// The letters between [: and :], if that's what is here.
pub spec fn name_at(text: [Char], at: Int) -> List<Char>? {
  require 0 <= at < text.size

  if text[at] != '[' or text.get(at + 1) != ':' { return none }
  end = at + 2 + try text[at + 2..].find_where(char => not is_letter(char))
  if text[end] == ':' and text.get(end + 1) == ']' { text[at + 2..end] } else { none }
}

spec fn is_letter(char: Char) -> Bool { 'a' <= char <= 'z' or 'A' <= char <= 'Z' }
