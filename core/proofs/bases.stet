// Why the bases of a pattern or a selection lose no path.
part of wildpath

// The set holds each of these bases as a text, and nothing else.
spec fn holds_just(found: Set<Text>, bases: [List<Char>]) -> Bool {
  (every text in found { bases.has(text.char_list()) }) and every base in bases {
    any text in found { text.char_list() == base }
  }
}

// Bases are defined as lists of characters, and callers compare them as texts.
proof fn bases_as_texts(bases: [List<Char>], found: Set<Text>) {
  require holds_just(found, bases), every base in bases { meaning.is_folder(base) }

  claim every base: Text {
    if bases.has(base.char_list()) { found.has(base) }
  } by {
    prove every text in found {
      if text.char_list() == base.char_list() { text == base }
    } by {
      text_lemmas.same_chars(text, base)
    }
  }

  claim every path: Text {
    if any base in bases { base.is_prefix_of(path.char_list()) } {
      any base in found { path.starts_with(base) }
    }
  } by {
    prove every base in found {
      path.starts_with(base) == base.char_list().is_prefix_of(path.char_list())
    }
  }

  claim every base in found { base == "" or base.ends_with("/") } by {
    prove meaning.is_folder(base.char_list())
    if base != "" { text_lemmas.same_final_slash(base) }
  }
}

proof fn all_pairs_are_in_order(folders: [Text]) {
  require every at in 1..folders.size { folders[at - 1] < folders[at] }

  claim every j in 0..folders.size {
    every i in 0..j { folders[i] < folders[j] }
  }
}

// The own base of each alternative of each inclusion, with repeats.
spec fn included_bases(entries: [Entry]) -> List<List<Char>> {
  opaque

  claim every entry in entries {
    if not entry.is_exclusion {
      every base in meaning.bases_from(entry.pattern.segments, 0) { result.has(base) }
    }
  }

  claim every base in result {
    any entry in entries {
      not entry.is_exclusion and meaning.bases_from(entry.pattern.segments, 0).has(base)
    }
  }

  entries.flat_map(entry => if entry.is_exclusion {
    []
  } else {
    meaning.bases_from(entry.pattern.segments, 0)
  })
}

proof fn pool_has_no_fewer(entries: [Entry], entry: Entry) {
  require not entry.is_exclusion,
    every base in meaning.bases_from(entry.pattern.segments, 0) {
      included_bases(entries).has(base)
    }

  claim meaning.count_bases(entry.pattern.segments)
    <= meaning.without_repeats(included_bases(entries)).size

  pigeonhole(
    meaning.without_repeats(meaning.bases_from(entry.pattern.segments, 0)),
    base => base,
    meaning.without_repeats(included_bases(entries)),
  )
}

proof fn selected_has_a_base(entries: [Entry], path: [Char]) {
  require is_selected(entries, path)

  claim any base in included_bases(entries) { base.is_prefix_of(path) }

  prove every entry in entries {
    if not entry.is_exclusion and applies(entry, path) {
      any base in included_bases(entries) { base.is_prefix_of(path) }
    }
  } by {
    meaning.match_has_a_base(entry.pattern.segments, 0, path, 0)
  }
}

// The pool has every own base of the inclusions among these entries.
spec fn has_bases_of(pool: Set<Text>, entries: [Entry]) -> Bool {
  every entry in entries {
    if not entry.is_exclusion {
      every base in meaning.bases_from(entry.pattern.segments, 0) {
        any text in pool { text.char_list() == base }
      }
    }
  }
}

// If the entry is an inclusion, there's a shared folder, and it begins every path that's included.
spec fn begins_what_it_includes(shared: Text?, entry: Entry) -> Bool {
  entry.is_exclusion
    or (shared is some(folder) and every path: Text {
      if meaning.is_match(entry.pattern.segments, path.char_list()) { path.starts_with(folder) }
    })
}
