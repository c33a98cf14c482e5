// What a parsed selection selects, and why its answers agree with each other.
part of wildpath

spec fn applies(entry: Entry, path: [Char]) -> Bool {
  opaque

  meaning.is_match(entry.pattern.segments, path)
    or (entry.is_exclusion and meaning.is_folder_match(entry.pattern.segments, path))
}

// The entry excludes the folder or one above it, or it includes a path below it.
spec fn bears_on(entry: Entry, prefix: [Char]) -> Bool {
  if entry.is_exclusion {
    meaning.is_folder_match(entry.pattern.segments, prefix)
  } else {
    meaning.has_match_after(entry.pattern.segments, prefix)
  }
}

spec fn meets(entry: Entry, condition: Condition, path: [Char]) -> Bool {
  match condition {
    :applies_to_path => applies(entry, path)
    :bears_on_folder => bears_on(entry, path)
  }
}

spec fn is_last_to_meet(entries: [Entry], number: Int, condition: Condition, path: [Char]) -> Bool {
  0 <= number < entries.size
    and meets(entries[number], condition, path)
    and every later in number + 1..entries.size { not meets(entries[later], condition, path) }
}

spec fn is_selected(entries: [Entry], path: [Char]) -> Bool {
  any number, entry in entries {
    not entry.is_exclusion and is_last_to_meet(entries, number, :applies_to_path, path)
  }
}

// The entry is of the kind that its text says, and applies to the same paths.
spec fn is_read_from(entry: Entry, text: [Char], ignore_case: Bool) -> Bool {
  entry.is_exclusion == selecting.is_exclusion(text) and every path: List<Char> {
    applies(entry, path) == selecting.applies(text, path, ignore_case)
  }
}

proof fn applies_as_written(entry: Entry, text: [Char], ignore_case: Bool) {
  require text.size <= grammar.max_size, entry.is_exclusion == selecting.is_exclusion(text)
  require grammar.tokens_of(selecting.pattern_of(text)) returns tokens
    and layout.is_layout_of(entry.pattern.segments, tokens, ignore_case)

  claim is_read_from(entry, text, ignore_case)
}

// Each entry is either in the index, under the path that it spells, or among the others.
spec fn is_index_of(index: PathIndex, others: [Size], entries: [Entry]) -> Bool {
  (every plain in index.added {
    0 <= plain.number < entries.size
      and plain.is_exclusion == entries[plain.number].is_exclusion
      and path_index.is_key_of(entries[plain.number].pattern.segments, plain.key, index.ignore_case)
  })
    and (every j, number in others {
      number < entries.size and every i in 0..j { others[i] < number }
    })
    and every number in 0..entries.size {
      (any other in others { other == number })
        or any plain in index.added { plain.number == number }
    }
}

// What the index says of a plain entry is what its pattern means.
proof fn index_agrees(selection: Selection, path: [Char]) {
  spec index = selection.plain
  spec key = spelling.folded(path, index.ignore_case)
  claim every plain in index.added {
    applies(selection.entries[plain.number], path) == path_index.has(plain, :applies, key)
      and bears_on(selection.entries[plain.number], path)
        == path_index.has(plain, :bears_on_folder, key)
  } by {
    segments = selection.entries[plain.number].pattern.segments
    spelling.matches_only_itself(segments, plain.key, path, index.ignore_case)
    path_index.matches_its_folder(segments, plain, path, index.ignore_case)
    path_index.matches_below_its_folders(segments, plain.key, path, index.ignore_case)
  }
}

// An exclusion after this entry matches one of the path's folders.
spec fn is_overruled(entries: [Entry], number: Int, path: [Char]) -> Bool {
  any later, entry in entries {
    number < later and entry.is_exclusion and meaning.is_folder_match(entry.pattern.segments, path)
  }
}

proof fn nothing_is_selected_below(entries: [Entry], prefix: [Char], path: [Char]) {
  require prefix.is_prefix_of(path)
  require every number, entry in entries {
    entry.is_exclusion
      or not meaning.is_match(entry.pattern.segments, path)
      or is_overruled(entries, number, prefix)
  }

  claim not is_selected(entries, path)
}
