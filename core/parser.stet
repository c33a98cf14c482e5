// Turns a pattern's text into segments.
part proofs/parser

import ./characters { only_literals, read_char, read_class }
import ./errors { ParseError }
import ./expansion { alternative_end, group_end }
import ./grammar { Token, piece_at, tokens_from, tokens_of }
import ./layout { index_of, is_fork, is_jump, is_layout_of, layout_of }
import ./segments { Segment, leads_forward }

// A pair of braces that hasn't been closed yet. Its forks and jumps are filled in as their targets
// become known, and until then they lead to the next segment.
type Group {
  position: Size,          // Where its { is in the text.
  fork: Size,              // The index of the fork before the alternative that's being read.
  exits: List<Size> = [],  // The indexes of the jumps that end its earlier alternatives.
}

spec fn Group.is_within(self, segment_count: Int) -> Bool {
  @fork < segment_count and every exit in @exits { exit < segment_count }
}

// The segments have no more separators than the text, and a double star only if the text has one.
pub spec fn adds_no_crossings(segments: [Segment], text: [Char]) -> Bool {
  segments.count_of(:literal('/')) <= text.count_of('/')
    and (if segments.has(:double_star) { has_two_stars(text) })
}

pub spec fn has_two_stars(text: [Char]) -> Bool {
  any at in 1..text.size { text[at - 1] == '*' and text[at] == '*' }
}

pub fn parse(text: [Char]) -> List<Segment> fails ParseError {
  claim if succeeds { leads_forward(result) }
  claim if succeeds { result.size <= 2 * text.size }  // Braces are never expanded.
  claim if only_literals(text) is some(literals) { succeeds and result == literals }
  claim if succeeds { adds_no_crossings(result, text) }
  claim if tokens_of(text) fails mistake { fails mistake } else { succeeds }
  claim if succeeds { is_layout_of(result, tokens_of(text), ignore_case: false) }

  var segments = List<Segment>(), groups = List<Group>(), at: Size = 0
  segments.reserve(text.size)
  spec var outermost: Size = 0
  spec var read = 0  // The number of tokens so far.
  while at < text.size {
    spec whole = tokens_of(text)
    spec unread = tokens_from(text, at, groups.size, outermost)

    // This holds even of the forks and jumps that haven't been filled in.
    invariant leads_forward(segments)
    invariant every group in groups { group.is_within(segments.size) }
    invariant at <= text.size and segments.size <= 2 * at
    invariant segments.count_of(:literal('/')) <= text[..at].count_of('/')
    invariant if segments.has(:double_star) { has_two_stars(text) }
    invariant if only_literals(text) is some(literals) {
      groups.is_empty() and only_literals(text[at..]) is some(rest) and segments + rest == literals
    }

    invariant if groups.first() is some(group) { group.position == outermost }
    invariant if whole fails mistake { unread fails mistake } else { unread succeeds }
    invariant if whole returns tokens {
      is_laid_out(tokens, read, segments, groups)
        and 0 <= read <= tokens.size
        and unread == tokens[read..]
    }

    spec before = (segments, groups)
    if text[at] == '{' {
      spec outermost = if groups.is_empty() { at } else { outermost }
      groups.push(Group { position: at, fork: segments.size })
      segments.push(:fork(segments.size + 1))
      at += 1
    } else if text[at] == ',' and edit groups.last() is some(group) {
      start_alternative(edit segments, edit group)
      at += 1
    } else if text[at] == '}' and groups.pop() is some(group) {
      end_group(edit segments, group)
      at += 1
    } else {
      (segment, end) = read_segment(text, at)
      segments.push(segment)
      at = end
    }

    proof if tokens_of(text) returns tokens {
      keeps_layout(tokens, read, before.0, before.1, segments, groups)
    }

    spec read += 1
  }

  if groups.first() is some(group) {
    fail ParseError { problem: :unclosed_brace, position: group.position }
  }

  segments
}

// Ends the current alternative with a jump, and points its fork at a new one.
fn start_alternative(edit segments: List<Segment>, edit group: Group) {
  require group.fork < segments.size

  group.exits.push(segments.size)
  segments.push(:jump(segments.size + 1))
  segments[group.fork] = :fork(segments.size)
  group.fork = segments.size
  segments.push(:fork(segments.size + 1))
}

// Points the jumps that end a group's alternatives at whatever comes after it.
fn end_group(edit segments: List<Segment>, group: Group) {
  proved require group.is_within(segments.size)
  claim ends_group(old segments, group.exits, segments)

  for exit in group.exits { segments[exit] = :jump(segments.size) }
}

// Returns the segment that starts at `at`, and the position after it.
fn read_segment(text: [Char], at: Size) -> (Segment, Size) fails ParseError {
  require at < text.size
  claim if succeeds { at < result.1 <= text.size }
  claim if piece_at(text, at) fails mistake {
    fails mistake
  } else {
    succeeds and result == piece_at(text, at)
  }

  claim if succeeds and result.0 is :literal(char) { text[result.1 - 1] == char }
  claim if succeeds and result.0 is :double_star {
    result.1 >= at + 2 and text[at] == '*' and text[at + 1] == '*'
  }

  match text[at] {
    '?' => (:any_char, at + 1)
    '*' => {
      count = text[at..].find_where(char => char != '*') else (text.size - at)
      (if count == 1 { :star } else { :double_star }, at + count)
    }
    '[' => {
      (class, end) = read_class(text, at)
      (:class(class), end)
    }
    else => {
      (char, end) = read_char(text, at)
      (:literal(char), end)
    }
  }
}
