// Selects paths by a list of entries. One that begins with `!` is an exclusion, any other is an
// inclusion, and the last that applies to a path decides.
//
//     tests = wildpath.parse_selection(["**/*.test.js", "!**/node_modules"])
//     tests.selects("src/a.test.js")                  // true
//     tests.deciding_entry("node_modules/x.test.js")  // 1
//     tests.can_skip("web/node_modules")              // true
//     tests.bases()                                   // [""]
part of wildpath

// A parsed list of entries, which can be used on any number of paths.
pub type Selection { entries: List<Entry> }

type Entry { pattern: Pattern, is_exclusion: Bool }

// Fails at the first entry that has a mistake. The empty list is valid, and selects nothing.
pub fn parse_selection(texts: [Text]) -> Selection fails EntryError {
  var entries = List<Entry>()
  for number, text in texts { entries.push(parse_entry(number, text.char_list())) }
  Selection { entries }
}

fn parse_entry(number: Size, text: [Char]) -> Entry fails EntryError {
  is_exclusion = text.first() == '!'
  if is_exclusion and number == 0 {
    fail EntryError { entry: number, problem: :exclusion_first, position: 0 }
  }

  start = Int(is_exclusion)
  segments = parser.parse(text[start..]) catch e {
    proof mistake_lemmas.mistakes_point_at_cause(text[start..], 0, 0, 0)
    fail EntryError { entry: number, problem: :in_pattern(e.problem), position: start + e.position }
  }

  Entry { pattern: Pattern { segments }, is_exclusion }
}

// Returns whether the last entry that applies to the path is an inclusion.
pub fn Selection.selects(self, path: Str) -> Bool {
  claim terminates
  claim result == is_selected(@entries, path.char_list())

  @deciding_entry(path) is some(number) and not @entries[number].is_exclusion
}

// Returns the number of the last entry that applies to the path, or none if none does. An inclusion
// applies if it matches the path, and an exclusion if it matches the path or one of its folders.
pub fn Selection.deciding_entry(self, path: Str) -> Int? {
  claim terminates
  claim if result is some(number) {
    is_last_to_apply(@entries, number, path.char_list())
  } else {
    every entry in @entries { not applies(entry, path.char_list()) }
  }

  chars = path.char_list()
  @entries.find_last_where(entry => entry.applies_to(chars))
}

// Returns true if each inclusion would skip the folder alone, or has a later exclusion that matches
// the folder or one above it. Nothing below it is then selected. Its final slash is optional.
pub fn Selection.can_skip(self, folder: Str) -> Bool {
  claim terminates
  claim every path: Text {
    if result and is_below(path, folder) { not @selects(path) }
  } by {
    if result and prefix_below(folder) is some(start) and is_below(path, folder) {
      prove start.is_prefix_of(path.char_list())
      nothing_is_selected_below(@entries, start, path.char_list())
    }
  }

  claim result
    == (prefix_below(folder) is some(start) and every number, entry in @entries {
      entry.is_exclusion or entry.pattern.can_skip(folder) or is_overruled(@entries, number, start)
    })

  prefix = prefix_below(folder) else return false
  for at, entry in reverse @entries {
    invariant every done in at..@entries.size {
      if @entries[done].is_exclusion {
        not meaning.is_folder_match(@entries[done].pattern.segments, prefix)
      } else {
        matcher.rules_out(@entries[done].pattern.segments, prefix)
      }
    }

    // This overrules every earlier inclusion, and the later ones have been ruled out.
    if entry.excludes_a_folder(prefix) { return true }
    if not entry.is_exclusion and not matcher.rules_out(entry.pattern.segments, prefix) {
      return false
    }
  }

  true
}

// Returns every folder where a search should start. These are the bases that the inclusions would
// have as alternatives of one pattern, less those that can be skipped. It fails if there are more
// than 1,000 before any is left out.
pub fn Selection.bases(self) -> List<Text> fails TooManyBases {
  walks.choose_starts(pool_bases(@entries)).filter(start => not @can_skip(start))
}

// Returns the different own bases of all the inclusions' alternatives.
fn pool_bases(entries: [Entry]) -> Set<Text> fails TooManyBases {
  var pool = Set<Text>()
  for entry in entries {
    if entry.is_exclusion { continue }
    pool.add_all(own_bases.find(entry.pattern.segments, max_bases))
    if pool.size > max_bases { fail TooManyBases { limit: max_bases } }
  }

  pool
}

// Returns the deepest folder that the `base` of every inclusion begins with, so every selected path
// does too. A walk from it can miss files, so it's only for when `bases` fails.
pub fn Selection.base(self) -> Text {
  var shared: Text? = none
  for entry in @entries {
    if entry.is_exclusion { continue }
    own = entry.pattern.base()
    shared = if shared is some(earlier) { shared_folder(earlier, own) } else { own }
  }

  shared else ""
}

fn shared_folder(first: Str, second: Str) -> Text {
  common = first.common_prefix(second)
  slash = common.find_last('/') else return ""
  common[..slash + 1]
}

fn Entry.applies_to(self, path: [Char]) -> Bool {
  claim result == applies(self, path)

  matcher.matches(@pattern.segments, path) or @excludes_a_folder(path)
}

fn Entry.excludes_a_folder(self, path: [Char]) -> Bool {
  @is_exclusion and matcher.matches_a_folder(@pattern.segments, path)
}
