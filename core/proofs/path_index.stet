// What the index's marks say, and why a plain entry's key stands for its segments.
part of path_index

// The key is the entry's path, in lower case if case is ignored.
pub spec data PlainEntry { number: Int, key: List<Char>, is_exclusion: Bool }

// How an entry can be related to a path. The first three are a folder's marks.
pub spec type Relation = own | exclusion | inclusion | excludes_a_folder | applies | bears_on_folder

pub spec fn has(plain: PlainEntry, relation: Relation, path: [Char]) -> Bool {
  match relation {
    :own => plain.key + ['/'] == path
    :exclusion => plain.is_exclusion and (plain.key + ['/'] == path or plain.key == path)
    :inclusion => not plain.is_exclusion and not path.is_empty() and path.is_prefix_of(plain.key)
    :excludes_a_folder => excludes_a_folder(plain, path)
    :applies => plain.key == path or excludes_a_folder(plain, path)
    :bears_on_folder =>
      (not plain.is_exclusion and path.is_prefix_of(plain.key)) or excludes_a_folder(plain, path)
  }
}

spec fn excludes_a_folder(plain: PlainEntry, path: [Char]) -> Bool {
  any slash in 0..path.size { excludes_at(plain, path, slash) }
}

spec fn excludes_at(plain: PlainEntry, path: [Char], slash: Int) -> Bool {
  plain.is_exclusion
    and ends_folder(path, slash)
    and (plain.key == path[..slash] or plain.key == path[..slash + 1])
}

// This is the number of the last entry that has the relation to the path, or none if none has.
pub spec fn is_last(added: [PlainEntry], relation: Relation, path: [Char], last: Size?) -> Bool {
  (every plain in added {
    if has(plain, relation, path) { last is some(number) and plain.number <= number }
  })
    and if last is some(number) {
      any plain in added { plain.number == number and has(plain, relation, path) }
    }
}

// The same for exclusions, once the folders in the key's first `count` characters have been passed.
spec fn is_last_exclusion_so_far(
  added: [PlainEntry],
  key: [Char],
  count: Int,
  last: Size?,
) -> Bool {
  (every plain in added {
    every slash in 0..count {
      if excludes_at(plain, key, slash) { last is some(number) and plain.number <= number }
    }
  })
    and if last is some(number) {
      any plain in added { plain.number == number and excludes_a_folder(plain, key) }
    }
}

spec fn are_marks(marks: Marks, folder: [Char], added: [PlainEntry]) -> Bool {
  is_last(added, :own, folder, marks.own)
    and is_last(added, :exclusion, folder, marks.exclusion)
    and is_last(added, :inclusion, folder, marks.inclusion)
}

// The same, once the folders in the first `count` characters of a new entry have been marked.
spec fn are_marks_so_far(
  marks: Marks,
  folder: [Char],
  added: [PlainEntry],
  new: PlainEntry,
  count: Int,
) -> Bool {
  is_last(added, :own, folder, marks.own)
    and is_last(added, :exclusion, folder, marks.exclusion)
    and if has(new, :inclusion, folder) and folder.size <= count {
      marks.inclusion is some(number) and number == new.number
    } else {
      is_last(added, :inclusion, folder, marks.inclusion)
    }
}

spec fn are_in_tree(added: [PlainEntry], paths: [List<Char>]) -> Bool {
  every plain in added { paths.has(plain.key + ['/']) }
}

// The folder is the deepest in the key's first `count` characters, and its path ends at `start`.
spec fn is_at(paths: [List<Char>], folder: Int, key: [Char], start: Int, count: Int) -> Bool {
  0 <= folder < paths.size
    and 0 <= start <= count <= key.size
    and paths[folder] == key[..start]
    and every at in start..count { key[at] != '/' }
}

// The segments spell the key, which is already in lower case if case is ignored.
pub spec fn is_key_of(segments: [Segment], key: [Char], ignore_case: Bool) -> Bool {
  spelling.spells(segments, key, ignore_case) and folded(key, ignore_case) == key
}

pub proof fn matches_its_folder(
  segments: [Segment],
  plain: PlainEntry,
  path: [Char],
  ignore_case: Bool,
) {
  require is_key_of(segments, plain.key, ignore_case)

  claim has(plain, :excludes_a_folder, folded(path, ignore_case))
    == (plain.is_exclusion and is_folder_match(segments, path))

  key = folded(path, ignore_case)
  prove every size in 0..=path.size {
    is_match(segments, path[..size]) == (plain.key == key[..size])
  } by {
    spelling.matches_only_itself(segments, plain.key, path[..size], ignore_case)
  }
}

pub proof fn matches_below_its_folders(
  segments: [Segment],
  key: [Char],
  prefix: [Char],
  ignore_case: Bool,
) {
  require is_key_of(segments, key, ignore_case)

  spec is_above = folded(prefix, ignore_case).is_prefix_of(key)
  claim has_match_after(segments, prefix) == is_above

  if is_above {
    spelling.matches_only_itself(segments, key, prefix + key[prefix.size..], ignore_case)
  }
}
