// Ignores case by rewriting a parsed pattern, as if `a` had been written `[aA]`. The matcher then
// needs no second way to compare, and a base stops before a letter, which has two spellings.
import ./layout { reads_as }
import ./segments { Class, Range, Segment }

// Makes each segment that matches a letter match its partner too.
pub fn ignore(segments: [Segment]) -> List<Segment> {
  claim result.size == segments.size
    and every at, written in segments { reads_as(result[at], written, ignore_case: true) }
  claim result.count_of(:literal('/')) == segments.count_of(:literal('/'))

  segments.map(segment => in_either_case(segment))
}

fn in_either_case(segment: Segment) -> Segment {
  claim reads_as(result, segment, ignore_case: true)

  match segment {
    :literal(char) if char is 'A'..='Z' | 'a'..='z' => {
      letter = Range { first: char, last: char }
      :class(with_partners(Class { ranges: [letter], is_negated: false }))
    }
    :class(class) => :class(with_partners(class))
    else => segment
  }
}

// The partners are listed before any negation, so [!a] becomes [!aA].
fn with_partners(class: Class) -> Class {
  lower = class.ranges.filter_map(range => lower_partners(range))
  upper = class.ranges.filter_map(range => upper_partners(range))
  Class { ..class, ranges: class.ranges + lower + upper }
}

// A range such as Z-a holds more than letters, so these two take only its letters of one case.
fn lower_partners(range: Range) -> Range? {
  (first, last) = (max(range.first, 'A'), min(range.last, 'Z'))
  if first <= last {
    Range { first: first.lower_ascii(), last: last.lower_ascii() }
  } else {
    none
  }
}

fn upper_partners(range: Range) -> Range? {
  (first, last) = (max(range.first, 'a'), min(range.last, 'z'))
  if first <= last {
    Range { first: first.upper_ascii(), last: last.upper_ascii() }
  } else {
    none
  }
}
