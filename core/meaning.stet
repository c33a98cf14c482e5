// What it means for a path to match. This is never compiled. It tries each choice in turn, with no
// thought for speed, and the matcher is proved to give the same answers.
import ./segments { Segment }

pub spec fn is_match(segments: [Segment], path: [Char]) -> Bool {
  fits(segments, 0, false, path, 0)
}

// Whether the segments from `at` on match the path from `position` on. If `skips` is set, two stars
// have just stood for no folders, and the next thing in the pattern has to be their separator.
pub spec fn fits(segments: [Segment], at: Int, skips: Bool, path: [Char], position: Int) -> Bool {
  decreases (path.size - position, segments.size - at)

  if not (0 <= at <= segments.size and 0 <= position <= path.size) { return false }
  if at == segments.size { return position == path.size and not skips }

  has_char = position < path.size
  is_in_name = has_char and path[position] != '/'
  match segments[at] {
    :jump(target) => at < target <= segments.size and fits(segments, target, skips, path, position)
    :fork(target) => fits(segments, at + 1, skips, path, position)
      or (at < target <= segments.size and fits(segments, target, skips, path, position))
    :literal('/') if skips => fits(segments, at + 1, false, path, position)
    _ if skips => false
    :literal(char) =>
      has_char and path[position] == char and fits(segments, at + 1, false, path, position + 1)
    :any_char => is_in_name and fits(segments, at + 1, false, path, position + 1)
    :class(class) =>
      is_in_name and class.has(path[position]) and fits(segments, at + 1, false, path, position + 1)
    :star => fits(segments, at + 1, false, path, position)
      or (is_in_name and fits(segments, at, false, path, position + 1))
    :double_star => fits(segments, at + 1, false, path, position)
      or (has_char and fits(segments, at, false, path, position + 1))
      or (starts_name(path, position) and fits(segments, at + 1, true, path, position))
  }
}

pub spec fn starts_name(path: [Char], position: Int) -> Bool {
  position == 0 or (0 < position <= path.size and path[position - 1] == '/')
}

// There's a slash at `at`, after a name that isn't empty, `.` or `..`.
pub spec fn ends_folder(path: [Char], at: Int) -> Bool {
  path.get(at) == '/'
    and not starts_name(path, at)
    and not (path.get(at - 1) == '.' and starts_name(path, at - 1))
    and not (path.get(at - 1) == '.' and path.get(at - 2) == '.' and starts_name(path, at - 2))
}

// Whether one of the path's folders matches, with or without its final slash.
pub spec fn is_folder_match(segments: [Segment], path: [Char]) -> Bool {
  any at in 0..path.size { is_folder_match_at(segments, path, at) }
}

pub spec fn is_folder_match_at(segments: [Segment], path: [Char], at: Int) -> Bool {
  ends_folder(path, at) and (is_match(segments, path[..at]) or is_match(segments, path[..at + 1]))
}

// A path of any length. A quantifier over `List<Char>` only covers the lists that fit in memory, so
// a claim that some path matches would need an exception for very long patterns.
pub spec data AnyPath { chars: List<Char> }

// Whether some path that begins with `prefix` matches.
pub spec fn has_match_after(segments: [Segment], prefix: [Char]) -> Bool {
  any path: AnyPath {
    prefix.is_prefix_of(path.chars) and is_match(segments, path.chars)
  }
}

// Whether the segments from `at` on match some way to go on from `prefix`.
pub spec fn can_finish(segments: [Segment], at: Int, prefix: [Char]) -> Bool {
  any path: AnyPath {
    prefix.is_prefix_of(path.chars) and fits(segments, at, false, path.chars, prefix.size)
  }
}

// The base of each way through the segments from `at` on, with repeats.
pub spec fn bases_from(segments: [Segment], at: Int) -> List<List<Char>> {
  decreases segments.size - at
  claim not result.is_empty() and every base in result { is_folder(base) }

  segment = segments.get(at) else return [[]]
  match segment {
    :jump(target) if at < target => bases_from(segments, target)
    :fork(target) if at + 1 < target => bases_from(segments, at + 1) + bases_from(segments, target)
    :fork(_) => bases_from(segments, at + 1)
    :literal(char) => bases_from(segments, at + 1).map(rest => with_first(char, rest))
    else => bases_from(segments, at + 1).map(_ => List<Char>())
  }
}

pub spec fn count_bases(segments: [Segment]) -> Int {
  without_repeats(bases_from(segments, 0)).size
}

pub spec fn without_repeats(bases: [List<Char>]) -> List<List<Char>> {
  opaque

  claim result.all_distinct(base => base)
  claim (every base in bases { result.has(base) }) and every base in result { bases.has(base) }

  last = bases.last() else return []
  others = without_repeats(bases[..bases.size - 1])
  if others.has(last) { others } else { others + [last] }
}

// A character is a part of the base only if it's a slash, or has one after it.
pub spec fn with_first(char: Char, rest: [Char]) -> List<Char> {
  if char == '/' or not rest.is_empty() { [char] + rest } else { [] }
}

pub spec fn is_folder(text: [Char]) -> Bool { text.is_empty() or text.last() == '/' }

pub proof fn match_has_a_base(segments: [Segment], at: Int, path: [Char], position: Int) {
  require fits(segments, at, false, path, position),
    0 <= at <= segments.size,
    0 <= position <= path.size
  decreases segments.size - at

  claim any base in bases_from(segments, at) { base.is_prefix_of(path[position..]) }

  if segments.get(at) is some(:fork(target) | :jump(target)) {
    takes_target = at < target and fits(segments, target, false, path, position)
    match_has_a_base(segments, if takes_target { target } else { at + 1 }, path, position)
  } else if segments.get(at) is some(:literal(_)) {
    match_has_a_base(segments, at + 1, path, position + 1)
  }
}

pub proof fn separators_come_from_literals(
  segments: [Segment],
  at: Int,
  path: [Char],
  position: Int,
) {
  require not segments.has(:double_star), fits(segments, at, false, path, position)
  require 0 <= at <= segments.size, 0 <= position <= path.size
  decreases (path.size - position, segments.size - at)

  claim path[position..].count_of('/') <= segments[at..].count_of(:literal('/'))

  if at == segments.size { return }
  if fits(segments, at + 1, false, path, position) {
    separators_come_from_literals(segments, at + 1, path, position)
  } else if segments[at] is :fork(target) | :jump(target) {
    separators_come_from_literals(segments, target, path, position)
  } else {
    separators_come_from_literals(
      segments,
      if segments[at] is :star { at } else { at + 1 },
      path,
      position + 1,
    )
  }
}
