// What a list of entries means, going by its text. This is never compiled, and a parsed selection
// is proved to give the same answers.
import ./errors { EntryError }
import ./expansion
import ./grammar { max_size, tokens_of }
import ./meaning { ends_folder }

pub spec fn is_exclusion(entry: [Char]) -> Bool { entry.first() == '!' }

pub spec fn pattern_of(entry: [Char]) -> [Char] {
  if is_exclusion(entry) { entry[1..] } else { entry }
}

pub spec fn is_valid(number: Int, entry: [Char]) -> Bool {
  entry.size <= max_size
    and not (number == 0 and is_exclusion(entry))
    and tokens_of(pattern_of(entry)) succeeds
}

// The error is what has to be reported for this entry.
pub spec fn is_mistake_in(error: EntryError, entry: [Char]) -> Bool {
  if error.entry == 0 and is_exclusion(entry) {
    return error.problem == :exclusion_first and error.position == 0
  }

  entry.size <= max_size
    and tokens_of(pattern_of(entry)) fails mistake
    and error.problem == :in_pattern(mistake.problem)
    and error.position == mistake.position + Int(is_exclusion(entry))
}

pub spec fn matches(entry: [Char], path: [Char], ignore_case: Bool) -> Bool {
  entry.size <= max_size
    and tokens_of(pattern_of(entry)) returns tokens
    and expansion.is_match(tokens, path, ignore_case)
}

pub spec fn applies(entry: [Char], path: [Char], ignore_case: Bool) -> Bool {
  opaque

  matches(entry, path, ignore_case)
    or (is_exclusion(entry) and any at in 0..path.size {
      ends_folder(path, at)
        and (matches(entry, path[..at], ignore_case) or matches(entry, path[..at + 1], ignore_case))
    })
}

// This entry is the last that applies to the path.
pub spec fn decides(entries: [Text], number: Int, path: [Char], ignore_case: Bool) -> Bool {
  0 <= number < entries.size
    and applies(entries[number].char_list(), path, ignore_case)
    and every later in number + 1..entries.size {
      not applies(entries[later].char_list(), path, ignore_case)
    }
}

pub spec fn is_selected(entries: [Text], path: [Char], ignore_case: Bool) -> Bool {
  any number, entry in entries {
    not is_exclusion(entry.char_list()) and decides(entries, number, path, ignore_case)
  }
}
