// Finds the segments from which no path can be matched, because every way on from them leads to a
// class such as [\/], which no character can match.
import ./meaning { AnyPath, can_finish, fits }
import ./segments { Class, Range, Segment, leads_forward, separator }

// Says whether each segment is a dead end. One more item stands for the pattern's end, which isn't.
pub fn find(segments: [Segment]) -> List<Bool> {
  proved require leads_forward(segments)
  claim marks_dead_ends(segments, result)

  var is_dead = List.filled(segments.size + 1, false)
  for at in reverse 0..segments.size {
    is_dead[at] = match segments[at] {
      :jump(target) => is_dead[target]
      :fork(target) => is_dead[at + 1] and is_dead[target]
      :class(class) => is_dead[at + 1] or example_of(class) is none
      :literal(_) | :any_char | :star | :double_star => is_dead[at + 1]
    }
  }

  is_dead
}

// Returns a character that the class matches, if there is one.
fn example_of(class: Class) -> Char? {
  claim if result is some(char) {
    char != separator and class.has(char)
  } else {
    matches_nothing(class)
  }

  only_separator = Range { first: separator, last: separator }
  if class.is_negated { return first_outside(class.ranges + [only_separator]) }
  range = try class.ranges.first_where(listed => listed != only_separator)
  if range.first == separator { range.last } else { range.first }
}

// Returns the lowest character that's in none of the ranges.
fn first_outside(ranges: [Range]) -> Char? {
  claim if result is some(char) {
    not covers(ranges, char)
  } else {
    every char: Char { covers(ranges, char) }
  }

  sorted = ranges.sorted_by(range => u32(range.first))
  var lowest: Char = '\u{0}'
  for index, range in sorted {
    invariant every char: Char {
      if char < lowest { covers(sorted, char) }
    }

    invariant every done in sorted[..index] { done.last < lowest }

    if lowest < range.first { break }
    if lowest <= range.last { lowest = try char_after(range.last) }
  }

  lowest
}

fn char_after(char: Char) -> Char? {
  // The code points between these two aren't characters.
  if char == '\u{d7ff}' { '\u{e000}' } else { Char.of(u32(char) + 1) }
}

spec fn covers(ranges: [Range], char: Char) -> Bool {
  any range in ranges { range.first <= char <= range.last }
}

pub spec fn marks_dead_ends(segments: [Segment], is_dead: [Bool]) -> Bool {
  leads_forward(segments)
    and is_dead.size == segments.size + 1
    and not is_dead[segments.size]
    and every at in 0..segments.size { is_dead[at] == is_dead_end(segments, at, is_dead) }
}

// A segment is a dead end if no character gets past it, or if it leads only to dead ends.
spec fn is_dead_end(segments: [Segment], at: Int, is_dead: [Bool]) -> Bool {
  require leads_forward(segments), 0 <= at < segments.size, is_dead.size == segments.size + 1

  match segments[at] {
    :jump(target) => is_dead[target]
    :fork(target) => is_dead[at + 1] and is_dead[target]
    :class(class) if matches_nothing(class) => true
    else => is_dead[at + 1]
  }
}

spec fn matches_nothing(class: Class) -> Bool {
  every char: Char { char == separator or not class.has(char) }
}

pub proof fn dead_ends_never_fit(
  segments: [Segment],
  is_dead: [Bool],
  at: Int,
  skips: Bool,
  path: [Char],
  position: Int,
) {
  require marks_dead_ends(segments, is_dead), fits(segments, at, skips, path, position)
  require 0 <= at <= segments.size, 0 <= position <= path.size
  decreases (path.size - position, segments.size - at)

  claim not is_dead[at]

  if at == segments.size { return }
  if segments[at] is :fork(target) | :jump(target) {
    next = if fits(segments, target, skips, path, position) { target } else { at + 1 }
    dead_ends_never_fit(segments, is_dead, next, skips, path, position)
  } else if fits(segments, at + 1, false, path, position) {
    dead_ends_never_fit(segments, is_dead, at + 1, false, path, position)
  } else if fits(segments, at + 1, true, path, position) {
    dead_ends_never_fit(segments, is_dead, at + 1, true, path, position)
  } else {
    next = if segments[at] is :star | :double_star { at } else { at + 1 }
    dead_ends_never_fit(segments, is_dead, next, false, path, position + 1)
  }
}

pub proof fn others_can_finish(segments: [Segment], is_dead: [Bool], at: Int, prefix: [Char]) {
  require marks_dead_ends(segments, is_dead), 0 <= at <= segments.size, not is_dead[at]
  decreases segments.size - at

  claim can_finish(segments, at, prefix)

  if at == segments.size {
    the_end_finishes(segments, AnyPath { chars: prefix })
  } else if segments[at] is :fork(target) | :jump(target) and not is_dead[target] {
    others_can_finish(segments, is_dead, target, prefix)
  } else if segments[at] is :literal(char) {
    others_can_finish(segments, is_dead, at + 1, prefix + [char])
  } else if segments[at] is :any_char {
    others_can_finish(segments, is_dead, at + 1, prefix + ['a'])
  } else if segments[at] is :class(class) {
    prove every char: Char {
      if char != separator and class.has(char) { can_finish(segments, at, prefix) }
    } by {
      others_can_finish(segments, is_dead, at + 1, prefix + [char])
    }
  } else {
    others_can_finish(segments, is_dead, at + 1, prefix)
  }
}

proof fn the_end_finishes(segments: [Segment], path: AnyPath) {
  claim can_finish(segments, segments.size, path.chars)
}
