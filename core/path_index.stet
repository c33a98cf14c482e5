// Finds the last of a list's plain entries that bears on a path, in a time that doesn't depend on
// how many there are. A plain entry is one that's just a path, with no wildcard, class or brace.
import ./folder_tree { FolderTree, top }
import ./segments { Segment, separator }

// An entry's number, or -1 for none, so that the later of two is their `max`.
pub type Number = Int where it >= -1

// The last entry of each kind, for one folder. An entry's whole path counts as a folder too.
type Marks {
  own: Number = -1,        // Its path is the folder's, less the final slash.
  exclusion: Number = -1,  // It excludes the folder, with or without the final slash.
  inclusion: Number = -1,  // It includes a path below the folder.
}

pub type PathIndex {
  ignore_case: Bool,  // If this is set, the tree's names are in lower case.
  tree: FolderTree,
  marks: List<Marks>,  // By the folders' numbers.
}

pub fn PathIndex.new(ignore_case: Bool) -> PathIndex {
  PathIndex { ignore_case, tree: FolderTree.new(), marks: [Marks {}] }
}

// Returns the path that the segments spell, or none if they aren't just a path.
pub fn plain_path(segments: [Segment]) -> List<Char>? {
  if segments.any(segment => segment is not :literal(_)) { return none }
  segments.filter_map(segment => if segment is :literal(char) { char } else { none })
}

// The entries have to be added in order.
pub fn PathIndex.add(edit self, number: Size, path: [Char], is_exclusion: Bool) {
  key = key_of(path, @ignore_case)
  var folder = top, start: Size = 0
  for at, char in key {
    if char != separator { continue }
    folder = @add_folder(folder, key[start..at])
    start = at + 1
    if not is_exclusion { @marks[folder].inclusion = number }
  }

  whole = @add_folder(folder, key[start..])
  @marks[whole].own = number
  if is_exclusion {
    @marks[whole].exclusion = number
    if start == key.size { @marks[folder].exclusion = number }
  }
}

fn PathIndex.add_folder(edit self, parent: Size, name: [Char]) -> Size {
  folder = @tree.add(parent, name)
  if folder == @marks.size { @marks.push(Marks {}) }
  folder
}

// Returns the last entry that's this path, or that excludes one of its folders.
pub fn PathIndex.last_to_apply(self, path: [Char]) -> Number {
  if @tree.is_empty() { return -1 }
  key = key_of(path, @ignore_case)
  (exclusion, end) = @descend(key)
  (folder, start) = end else return exclusion
  whole = @tree.find(folder, key[start..]) else return exclusion
  max(exclusion, @marks[whole].own)
}

// Returns the last entry that includes a path below the folder, or that excludes it or a folder
// above it. The folder has its final slash.
pub fn PathIndex.last_for_folder(self, prefix: [Char]) -> Number {
  if @tree.is_empty() { return -1 }
  (exclusion, end) = @descend(key_of(prefix, @ignore_case))
  (folder, _) = end else return exclusion
  max(exclusion, @marks[folder].inclusion)
}

// Goes down through the key's folders, and returns the last entry that excludes one of them. If
// they're all in the tree, it also returns the deepest, and where the name after that starts.
fn PathIndex.descend(self, key: [Char]) -> (Number, (Size, Size)?) {
  var folder = top, start: Size = 0, exclusion: Number = -1
  for at, char in key {
    if char != separator { continue }
    name = key[start..at]
    folder = @tree.find(folder, name) else return (exclusion, none)
    start = at + 1
    if name is [] | ['.'] | ['.', '.'] { continue }
    exclusion = max(exclusion, @marks[folder].exclusion)
  }

  (exclusion, (folder, start))
}

fn key_of(path: [Char], ignore_case: Bool) -> List<Char> {
  if ignore_case { path.map(char => char.lower_ascii()) } else { path }
}
