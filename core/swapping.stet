// Why swapping a path's letters for their partners changes no answer when case is ignored.
import ./expansion { Alternative, matches_from, swap_case, written_out }
import ./grammar { Token }
import ./meaning
import ./segments { Segment }
import ./selecting
import ./spelling

// The second is the first with any of its letters, or none, swapped for their partners.
pub spec fn is_swap_of(first: [Char], second: [Char]) -> Bool {
  first.size == second.size
    and every at, char in first { second[at] == char or second[at] == swap_case(char) }
}

pub proof fn same_match(tokens: [Token], path: [Char], swapped: [Char]) {
  require is_swap_of(path, swapped)

  claim expansion.is_match(tokens, path, true) == expansion.is_match(tokens, swapped, true)

  prove every alternative in written_out(tokens, 0) {
    matches_from(alternative, path, 0, true) == matches_from(alternative, swapped, 0, true)
  } by {
    same_match_from(alternative, path, swapped, 0)
  }
}

proof fn same_match_from(alternative: Alternative, path: [Char], swapped: [Char], position: Int) {
  require is_swap_of(path, swapped), 0 <= position <= path.size
  decreases (path.size - position, alternative.size)

  claim matches_from(alternative, path, position, true)
    == matches_from(alternative, swapped, position, true)

  if alternative.is_empty() { return }
  same_match_from(alternative[1..], path, swapped, position)
  if alternative.size > 1 { same_match_from(alternative[2..], path, swapped, position) }
  if position < path.size {
    same_match_from(alternative, path, swapped, position + 1)
    same_match_from(alternative[1..], path, swapped, position + 1)
  }
}

pub proof fn same_entry_applies(entry: [Char], path: [Char], swapped: [Char]) {
  require is_swap_of(path, swapped)

  claim selecting.applies(entry, path, true) == selecting.applies(entry, swapped, true)

  prove every size in 0..=path.size {
    selecting.matches(entry, path[..size], true) == selecting.matches(entry, swapped[..size], true)
  } by {
    same_entry_matches(entry, path[..size], swapped[..size])
  }
}

proof fn same_entry_matches(entry: [Char], path: [Char], swapped: [Char]) {
  require is_swap_of(path, swapped)

  claim selecting.matches(entry, path, true) == selecting.matches(entry, swapped, true)

  if entry.size <= grammar.max_size
      and grammar.tokens_of(selecting.pattern_of(entry)) returns tokens {
    same_match(tokens, path, swapped)
  }
}

pub proof fn name_matches_its_swaps(name: [Char], path: [Char], ignore_case: Bool) {
  claim every segments: List<Segment> {
    if spelling.spells(segments, name, ignore_case) {
      meaning.is_match(segments, path)
        == if ignore_case { is_swap_of(name, path) } else { path == name }
    }
  } by {
    spelling.matches_only_itself(segments, name, path, ignore_case)
  }
}
