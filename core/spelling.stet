// What a pattern matches if it only spells a path, as an escaped name or a plain entry does.
import ./layout { reads_as }
import ./meaning { fits, is_match }
import ./segments { Segment }

// The segments are what this path becomes when it's escaped and parsed.
pub spec fn spells(segments: [Segment], path: [Char], ignore_case: Bool) -> Bool {
  segments.size == path.size
    and every at, char in path { reads_as(segments[at], :literal(char), ignore_case) }
}

// The path in lower case if case is ignored, and otherwise as it is.
pub spec fn folded(path: [Char], ignore_case: Bool) -> List<Char> {
  claim result.size == path.size
  claim every at, char in path { result[at] == fold(char, ignore_case) }

  path.map(char => fold(char, ignore_case))
}

spec fn fold(char: Char, ignore_case: Bool) -> Char {
  if ignore_case { char.lower_ascii() } else { char }
}

pub proof fn matches_only_itself(
  segments: [Segment],
  spelled: [Char],
  path: [Char],
  ignore_case: Bool,
) {
  require spells(segments, spelled, ignore_case)

  claim is_match(segments, path) == (folded(path, ignore_case) == folded(spelled, ignore_case))

  fits_only_itself(segments, spelled, path, ignore_case, 0)
}

proof fn fits_only_itself(
  segments: [Segment],
  spelled: [Char],
  path: [Char],
  ignore_case: Bool,
  at: Int,
) {
  require spells(segments, spelled, ignore_case), 0 <= at <= spelled.size, at <= path.size
  decreases spelled.size - at

  claim fits(segments, at, false, path, at)
    == (spelled.size == path.size and every later in at..path.size {
      fold(path[later], ignore_case) == fold(spelled[later], ignore_case)
    })

  if at < spelled.size and at < path.size {
    fits_only_itself(segments, spelled, path, ignore_case, at + 1)
  }
}
