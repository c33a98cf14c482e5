// Selects paths by a list of entries. One that begins with `!` is an exclusion, any other is an
// inclusion, and the last that applies to a path decides.
//
//     tests = wildpath.parse_selection(["**/*.test.js", "!**/node_modules"])
//     tests.selects("src/a.test.js")                  // true
//     tests.deciding_entry("node_modules/x.test.js")  // 1
//     tests.can_skip("web/node_modules")              // true
//     tests.bases()                                   // [""]
part of wildpath

// A parsed list of entries, which can be used on any number of paths.
pub type Selection {
  entries: List<Entry>,
  plain: PathIndex,    // The entries that are just paths.
  others: List<Size>,  // The numbers of the rest, which have to be tried one by one.
}
  claim is_index_of(@plain, @others, @entries)

type Entry { pattern: Pattern, is_exclusion: Bool }

// A path or a folder is decided by the last entry that meets one of these.
type Condition =
  | applies_to_path  // It matches the path, or it excludes one of the path's folders.
  | bears_on_folder  // It excludes the folder or one above it, or it includes a path below it.

// Fails at the first entry that has a mistake. The empty list is valid, and selects nothing. With
// `ignore_case`, every entry ignores case as in `parse`, whether it includes or excludes.
pub fn parse_selection(texts: [Text], ignore_case: Bool = false) -> Selection fails EntryError {
  claim terminates
  claim succeeds == every number, text in texts { selecting.is_valid(number, text.char_list()) }
  claim if fails error {
    error.entry < texts.size
      and selecting.is_mistake_in(error, texts[error.entry].char_list())
      and every earlier in 0..error.entry {
        selecting.is_valid(earlier, texts[earlier].char_list())
      }
  }

  claim if succeeds {
    result.entries.size == texts.size and every number, text in texts {
      is_read_from(result.entries[number], text.char_list(), ignore_case)
    }
  }

  var entries = List<Entry>(), plain = PathIndex.new(ignore_case), others = List<Size>()
  for number, text in texts {
    invariant entries.size == number and every done in 0..number {
      selecting.is_valid(done, texts[done].char_list())
        and is_read_from(entries[done], texts[done].char_list(), ignore_case)
    }

    invariant plain.ignore_case == ignore_case and is_index_of(plain, others, entries)

    (entry, path) = parse_entry(number, text.char_list(), ignore_case)
    match path {
      some(chars) => plain.add(number, chars, entry.is_exclusion)
      none => others.push(number)
    }

    entries.push(entry)
  }

  Selection { entries, plain, others }
}

// Also returns the entry's path, if it's just a path.
fn parse_entry(number: Size, text: [Char], ignore_case: Bool) -> (Entry, List<Char>?)
    fails EntryError {
  claim succeeds == selecting.is_valid(number, text)
  claim if fails error {
    error.entry == number and selecting.is_mistake_in(error, text)
  }

  claim if succeeds { is_read_from(result.0, text, ignore_case) } by {
    applies_as_written(result.0, text, ignore_case)
  }

  claim if succeeds and result.1 is some(path) {
    path_index.is_key_of(result.0.pattern.segments, spelling.folded(path, ignore_case), ignore_case)
  }

  is_exclusion = text.first() == '!'
  if is_exclusion and number == 0 {
    fail EntryError { entry: number, problem: :exclusion_first, position: 0 }
  }

  start = Int(is_exclusion)
  segments = parser.parse(text[start..]) catch e {
    proof mistake_lemmas.mistakes_point_at_cause(text[start..], 0, 0, 0)
    fail EntryError { entry: number, problem: :in_pattern(e.problem), position: start + e.position }
  }

  path = path_index.plain_path(segments)
  (Entry { pattern: pattern_of(segments, ignore_case), is_exclusion }, path)
}

// Returns whether the last entry that applies to the path is an inclusion.
pub fn Selection.selects(self, path: Str) -> Bool {
  claim terminates
  claim result == is_selected(@entries, path.char_list())

  @deciding_entry(path) is some(number) and not @entries[number].is_exclusion
}

// Returns the number of the last entry that applies to the path, or none if none does. An inclusion
// applies if it matches the path, and an exclusion if it matches the path or one of its folders.
pub fn Selection.deciding_entry(self, path: Str) -> Int? {
  claim terminates
  claim if result is some(number) {
    is_last_to_meet(@entries, number, :applies_to_path, path.char_list())
  } else {
    every entry in @entries { not applies(entry, path.char_list()) }
  }

  @last_to_meet(:applies_to_path, path.char_list())
}

// Returns true if each inclusion would skip the folder alone, or has a later exclusion that matches
// the folder or one above it. Nothing below it is then selected. Its final slash is optional.
pub fn Selection.can_skip(self, folder: Str) -> Bool {
  claim terminates
  claim every path: Text {
    if result and is_below(path, folder) { not @selects(path) }
  } by {
    if result and prefix_below(folder) is some(start) and is_below(path, folder) {
      nothing_is_selected_below(@entries, start, path.char_list())
    }
  }

  // `Pattern.can_skip` goes by `has_match_after` too, so this is "would skip the folder alone".
  claim result
    == (not is_top(folder) and every number, entry in @entries {
      entry.is_exclusion
        or not meaning.has_match_after(entry.pattern.segments, with_slash(folder))
        or is_overruled(@entries, number, with_slash(folder))
    })

  prefix = prefix_below(folder) else return false
  proof if folder.ends_with("/") { text_lemmas.last_char_is_slash(folder) }
  last = @last_to_meet(:bears_on_folder, prefix) else return true

  // An exclusion overrules every earlier inclusion, and the later ones have been ruled out.
  @entries[last].is_exclusion
}

// Returns the number of the last entry that meets the condition. A folder has its final slash.
fn Selection.last_to_meet(self, condition: Condition, path: [Char]) -> Size? {
  proved require condition is :applies_to_path or path.last() == '/'
  claim if result is some(number) {
    is_last_to_meet(@entries, number, condition, path)
  } else {
    every entry in @entries { not meets(entry, condition, path) }
  }

  proof index_agrees(self, path)
  last_plain = match condition {
    :applies_to_path => @plain.last_to_apply(path)
    :bears_on_folder => @plain.last_for_folder(path)
  }

  // Of the other entries, only a later one can overrule that.
  for at, number in reverse @others {
    invariant every done in @others[at..] { not meets(@entries[done], condition, path) }

    if last_plain is some(plain) and plain > number { break }
    if @entries[number].meets(condition, path) { return number }
  }

  last_plain
}

fn Entry.meets(self, condition: Condition, path: [Char]) -> Bool {
  claim result == meets(self, condition, path)

  segments = @pattern.segments
  match condition {
    :applies_to_path => matcher.matches(segments, path)
      or (@is_exclusion and matcher.matches_a_folder(segments, path))
    :bears_on_folder if @is_exclusion => matcher.matches_a_folder(segments, path)
    :bears_on_folder => not matcher.rules_out(segments, path)
  }
}

// Returns the bases that the inclusions would have as alternatives of one pattern, less those that
// can be skipped. It fails if there are more than 1,000 before any is left out.
//
// If case matters, start a search from each. If it's ignored, a walk from them can miss files, so
// start from the bases as they're written, as demo/main.stet does.
pub fn Selection.bases(self) -> List<Text> fails TooManyBases {
  spec own = included_bases(@entries)
  claim terminates
  claim fails == (meaning.without_repeats(own).size > 1000)
  claim every path: Text {
    if succeeds and @selects(path) {
      any start in result { path.starts_with(start) }
    }
  } by {
    selected_has_a_base(@entries, path.char_list())
  }

  // Each is an alternative's own base. Exactly one walk reaches an alternative's base, unless it
  // would start in a folder that can be skipped.
  claim if succeeds {
    every start in result { own.has(start.char_list()) and not @can_skip(start) }
  }

  claim every base: Text {
    if succeeds and own.has(base.char_list()) {
      walks.is_reached_once(result, base) or any start: Text {
        own.has(start.char_list()) and walks.reaches(start, base) and @can_skip(start)
      }
    }
  }

  claim if succeeds {
    every at in 1..result.size { result[at - 1] < result[at] }
  }

  pool = pool_bases(@entries)
  proof bases_as_texts(own, pool)
  starts = walks.choose_starts(pool)
  kept = @without_skipped(starts)
  proof walks.fewer_starts(starts, kept)
  kept
}

fn Selection.without_skipped(self, folders: [Text]) -> List<Text> {
  proved require every at in 1..folders.size { folders[at - 1] < folders[at] }
  claim every at in 1..result.size { result[at - 1] < result[at] }
  claim every folder in result { folders.has(folder) and not @can_skip(folder) }
  claim every folder in folders { result.has(folder) or @can_skip(folder) }

  proof all_pairs_are_in_order(folders)
  folders.filter(folder => not @can_skip(folder))
}

// Returns the different own bases of all the inclusions' alternatives.
fn pool_bases(entries: [Entry]) -> Set<Text> fails TooManyBases {
  spec own = included_bases(entries)
  claim fails == (meaning.without_repeats(own).size > max_bases)
  claim if succeeds { holds_just(result, own) }

  var pool = Set<Text>()
  for number, entry in entries {
    invariant pool.size <= max_bases and every text in pool { own.has(text.char_list()) }
    invariant has_bases_of(pool, entries[..number])

    if entry.is_exclusion { continue }
    proof pool_has_no_fewer(entries, entry)
    pool.add_all(own_bases.find(entry.pattern.segments, max_bases))
    proof own_bases.set_is_counted(own, pool)
    if pool.size > max_bases { fail TooManyBases { limit: max_bases } }
  }

  proof own_bases.set_is_counted(own, pool)
  pool
}

// Returns the deepest folder that the `base` of every inclusion begins with, so every selected path
// does too. A walk from it can miss files, so it's only for when `bases` fails.
pub fn Selection.base(self) -> Text {
  claim terminates
  claim every path: Text {
    if @selects(path) { path.starts_with(result) }
  }

  var shared: Text? = none
  for number, entry in @entries {
    invariant every done in 0..number { begins_what_it_includes(shared, @entries[done]) }

    if entry.is_exclusion { continue }
    own = entry.pattern.base()
    shared = if shared is some(earlier) { shared_folder(earlier, own) } else { own }
  }

  shared else ""
}

fn shared_folder(first: Str, second: Str) -> Text {
  claim first.starts_with(result) and second.starts_with(result)

  common = first.common_prefix(second)
  slash = common.find_last('/') else return ""
  common[..slash + 1]
}
