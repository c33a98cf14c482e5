// What a pattern means if its braces are written out, one alternative at a time. This is never
// compiled, and has no forks or jumps. The package is proved to give the same answers.
import ./grammar { Token }
import ./segments { Segment }

// One way to write a pattern out, with no braces left in it.
pub type Alternative = List<Segment>

pub spec fn is_match(tokens: [Token], path: [Char], ignore_case: Bool) -> Bool {
  any alternative in written_out(tokens, 0) { matches_from(alternative, path, 0, ignore_case) }
}

// All the ways to go on from the token at `at` to the end of the pattern.
pub spec fn written_out(tokens: [Token], at: Int) -> List<Alternative> {
  decreases (tokens.size - at, 0)

  token = tokens.get(at) else return [[]]
  match token {
    :piece(segment) => written_out(tokens, at + 1).map(rest => [segment] + rest)
    :open => alternatives(tokens, at + 1)
    :comma => written_out(tokens, group_end(tokens, at + 1, 0))  // The others are left out.
    :close => written_out(tokens, at + 1)
  }
}

// All the ways to go on with the alternative that starts at `at`, or with one of those after it.
pub spec fn alternatives(tokens: [Token], at: Int) -> List<Alternative> {
  require 0 <= at <= tokens.size
  decreases (tokens.size - at, 1)

  end = alternative_end(tokens, at, 0)
  written_out(tokens, at)
    + if tokens.get(end) == :comma { alternatives(tokens, end + 1) } else { [] }
}

// The index of the next comma or closing brace, once `depth` braces have been closed.
pub spec fn alternative_end(tokens: [Token], at: Int, depth: Int) -> Int {
  require 0 <= at <= tokens.size
  decreases tokens.size - at
  claim at <= result <= tokens.size

  token = tokens.get(at) else return at
  if depth == 0 and token is :comma | :close { return at }
  alternative_end(tokens, at + 1, depth_after(token, depth))
}

// The index of the next closing brace, once `depth` others have been closed.
pub spec fn group_end(tokens: [Token], at: Int, depth: Int) -> Int {
  require 0 <= at <= tokens.size
  decreases tokens.size - at
  claim at <= result <= tokens.size

  token = tokens.get(at) else return at
  if depth == 0 and token is :close { return at }
  group_end(tokens, at + 1, depth_after(token, depth))
}

spec fn depth_after(token: Token, depth: Int) -> Int {
  match token {
    :open => depth + 1
    :close => depth - 1
    :comma | :piece(_) => depth
  }
}

// The base of each alternative, with repeats.
pub spec fn own_bases(tokens: [Token], ignore_case: Bool) -> List<List<Char>> {
  written_out(tokens, 0).map(alternative => own_base(alternative, ignore_case))
}

// What a pattern with no braces spells before its first wildcard or class, through the last slash.
// If case is ignored, a letter ends that too.
pub spec fn own_base(alternative: Alternative, ignore_case: Bool) -> List<Char> {
  opaque

  fixed = leading_chars(alternative, ignore_case)
  slash = fixed.find_last_where(char => char == '/') else return []
  fixed[..slash + 1]
}

spec fn leading_chars(alternative: Alternative, ignore_case: Bool) -> List<Char> {
  some(:literal(char)) = alternative.first() else return []
  if ignore_case and has_partner(char) { return [] }
  [char] + leading_chars(alternative[1..], ignore_case)
}

// Whether a pattern with no braces matches the path from `position` on.
pub spec fn matches_from(
  alternative: Alternative,
  path: [Char],
  position: Int,
  ignore_case: Bool,
) -> Bool {
  require 0 <= position <= path.size
  decreases (path.size - position, alternative.size)

  first = alternative.first() else return position == path.size
  rest = alternative[1..]
  if position < path.size
      and stands_for(first, path[position], ignore_case)
      and matches_from(
        if first is :star | :double_star { alternative } else { rest },
        path,
        position + 1,
        ignore_case,
      ) {
    return true
  }

  // Stars can stand for nothing, and at the start of a name, so can two stars and their slash.
  if first is :star | :double_star and matches_from(rest, path, position, ignore_case) {
    return true
  }

  first is :double_star
    and rest.first() == :literal('/')
    and (position == 0 or path[position - 1] == '/')
    and matches_from(rest[1..], path, position, ignore_case)
}

// Whether this can be the character that a segment matches, or one of them.
pub spec fn stands_for(segment: Segment, char: Char, ignore_case: Bool) -> Bool {
  other = if ignore_case { swap_case(char) } else { char }
  match segment {
    :literal(expected) => char == expected or other == expected
    :any_char | :star => char != '/'
    :double_star => true
    :class(class) => {
      is_listed = any range in class.ranges {
        range.first <= char <= range.last or range.first <= other <= range.last
      }

      char != '/' and if class.is_negated { not is_listed } else { is_listed }
    }
    :fork(_) | :jump(_) => false
  }
}

pub spec fn has_partner(char: Char) -> Bool { 'A' <= char <= 'Z' or 'a' <= char <= 'z' }

// A letter's partner, or any other character as it is.
pub spec fn swap_case(char: Char) -> Char {
  claim (result != char) == has_partner(char)
  claim if 'A' <= char <= 'Z' { Int(result) - Int('a') == Int(char) - Int('A') }
  claim if 'a' <= char <= 'z' { Int(result) - Int('A') == Int(char) - Int('a') }

  if 'A' <= char <= 'Z' { char.lower_ascii() } else { char.upper_ascii() }
}
