// Reads and escapes the parts of a pattern that stand for one character. Each reader takes the
// position where its part starts, and also returns the position after it.
import ./errors { ParseError }
import ./grammar { class_at, first_member, has_unescaped_slash, member_at, members_from }
import ./named_classes { NamedClass }
import ./segments { Class, Range, Segment, separator }

// Reads a character, which may be escaped.
pub fn read_char(text: [Char], at: Size) -> (Char, Size) fails ParseError {
  require at < text.size

  if text[at] != '\\' { return (text[at], at + 1) }
  escaped = text.get(at + 1) else fail ParseError { problem: :unfinished_escape, position: at }
  (escaped, at + 2)
}

// Reads a class such as [a-z_], from its opening bracket.
pub fn read_class(text: [Char], start: Size) -> (Class, Size) fails ParseError {
  require start < text.size
  claim if succeeds { start < result.1 <= text.size }
  claim if class_at(text, start) returns class { succeeds and result == class }
  claim if class_at(text, start) fails mistake { fails mistake }

  is_negated = text.get(start + 1) is some('!' | '^')
  var ranges = List<Range>(), at: Size = start + if is_negated { 2 } else { 1 }
  while at < text.size {
    spec first = first_member(text, start)
    spec whole = members_from(text, start, first)
    spec rest = members_from(text, start, at)

    invariant at >= first and ranges.is_empty() == (at == first)
    invariant if whole succeeds {
      rest succeeds and whole.0 == ranges + rest.0 and whole.1 == rest.1
    }

    invariant if whole fails mistake { rest fails mistake }

    // A class can't be empty, so a ] that comes first is one of its members.
    if text[at] == ']' and not ranges.is_empty() {
      // No class matches a separator, so this ] is likely a later class's, as in src/[ab/*.[ch].
      if not is_negated and lists_separator(text, start + 1, at + 1) { break }
      return (Class { ranges, is_negated }, at + 1)
    }

    at = read_member(text, at, edit ranges)
  }

  fail ParseError { problem: :unclosed_bracket, position: start }
}

// Returns whether a separator is written between `start` and `end` without being escaped.
fn lists_separator(text: [Char], start: Size, end: Size) -> Bool {
  require end <= text.size
  claim result == has_unescaped_slash(text, start, end)

  var at = start
  while at < end {
    if text[at] == separator { return true }
    at += if text[at] == '\\' { 2 } else { 1 }
  }

  false
}

// Reads one member of a class, and adds the characters that it stands for to `ranges`.
fn read_member(text: [Char], at: Size, edit ranges: List<Range>) -> Size fails ParseError {
  require at < text.size
  claim if member_at(text, at) returns (added, end) {
    succeeds and ranges == old ranges + added and result == end
  }

  claim if member_at(text, at) fails mistake { fails mistake }

  if read_class_name(text, at) is some((name, end)) {
    named = NamedClass.from_name(name)
      else fail ParseError { problem: :unknown_class, position: at }

    ranges.extend(named.ranges)
    return end
  }

  (range, end) = read_range(text, at)
  ranges.push(range)
  end
}

// Reads a range such as a-z, or a single character. A dash that ends the class is just a dash.
fn read_range(text: [Char], start: Size) -> (Range, Size) {
  require start < text.size

  (first, dash) = read_char(text, start)
  is_range = dash + 1 < text.size and text[dash] == '-' and text[dash + 1] != ']'
  if not is_range { return (Range { first, last: first }, dash) }

  (last, end) = read_char(text, dash + 1)
  if last < first {
    fail ParseError { problem: :backward_range, position: start }
  }

  (Range { first, last }, end)
}

// Reads a name such as [:digit:], if there's one here.
fn read_class_name(text: [Char], start: Size) -> (Text, Size)? {
  require start < text.size

  ['[', ':', ..] = text[start..] else return none
  rest = text[start + 2..]
  size = try rest.find_where(char => char is not ('a'..='z' | 'A'..='Z'))
  [':', ']', ..] = rest[size..] else return none
  (Text.from_chars(rest[..size]), start + size + 4)
}

// Puts a backslash before each character that could otherwise have a special meaning.
pub fn escape(name: [Char]) -> List<Char> {
  claim only_literals(result) == name.map(char => Segment.literal(char))
  claim result.first() != '!'

  var escaped = List<Char>()
  for index, char in name {
    invariant only_literals(escaped) == name[..index].map(done => Segment.literal(done))

    // In a selection, a ! that comes first would make the name an exclusion.
    needs_backslash = is_special(char) or (index == 0 and char == '!')
    proof literals_join(escaped, if needs_backslash { ['\\', char] } else { [char] })
    if needs_backslash { escaped.push('\\') }
    escaped.push(char)
  }

  escaped
}

fn is_special(char: Char) -> Bool { char is '\\' | '*' | '?' | '[' | ']' | '{' | '}' | ',' }

// The segments of a pattern that has no wildcards, classes or braces, or none for any other.
pub spec fn only_literals(text: [Char]) -> List<Segment>? {
  if text.is_empty() { return [] }
  if text[0] is '*' | '?' | '[' | '{' or text == ['\\'] { return none }
  size = if text[0] == '\\' { 2 } else { 1 }
  [Segment.literal(text[size - 1])] + try only_literals(text[size..])
}

proof fn literals_join(first: [Char], second: [Char]) {
  claim if only_literals(first) is some(start) and only_literals(second) is some(rest) {
    only_literals(first + second) == start + rest
  }

  if first.size > 0 and first != ['\\'] {
    size = if first[0] == '\\' { 2 } else { 1 }
    literals_join(first[size..], second)
  }
}
