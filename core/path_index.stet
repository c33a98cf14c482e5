// Finds the last of a list's plain entries that bears on a path, in a time that doesn't depend on
// how many there are. A plain entry is one that's just a path, with no wildcard, class or brace.
part proofs/path_index

import ./folder_tree { FolderTree, child_of, top }
import ./meaning { ends_folder, has_match_after, is_folder_match, is_match }
import ./names
import ./segments { Segment, separator }
import ./spelling { folded }

// The number of the last entry of each kind, for one folder. An entry's whole path counts as a
// folder too.
type Marks {
  own: Size? = none,        // Its path is the folder's, less the final slash.
  exclusion: Size? = none,  // It excludes the folder, with or without the final slash.
  inclusion: Size? = none,  // It includes a path below the folder.
}

// What's found by following a path's folders down the tree.
type Descent {
  exclusion: Size?,  // The last entry that excludes one of those folders.
  end: Place?,       // This is none if one of them isn't in the tree.
}

// A folder in the tree, and where the name after it starts in the path.
type Place { folder: Size, name_start: Size }

pub type PathIndex {
  pub readonly ignore_case: Bool,  // If this is set, the tree's names are in lower case.
  tree: FolderTree,
  marks: List<Marks>,  // By the folders' numbers.
  pub readonly added: ProofOnly<List<PlainEntry>>,
}
  claim @marks.size == @tree.paths.size
  claim are_in_tree(@added, @tree.paths)
  claim every folder, path in @tree.paths { are_marks(@marks[folder], path, @added) }

pub fn PathIndex.new(ignore_case: Bool) -> PathIndex {
  claim result.ignore_case == ignore_case and result.added.is_empty()

  PathIndex { ignore_case, tree: FolderTree.new(), marks: [Marks {}], added: proof_only([]) }
}

// Returns the path that the segments spell, or none if they aren't just a path.
pub fn plain_path(segments: [Segment]) -> List<Char>? {
  claim if result is some(path) { segments == path.map(char => Segment.literal(char)) }

  if segments.any(segment => segment is not :literal(_)) { return none }
  segments.filter_map(segment => if segment is :literal(char) { char } else { none })
}

pub fn PathIndex.add(edit self, number: Size, path: [Char], is_exclusion: Bool) {
  proved require every earlier in @added { earlier.number < number }
  spec plain = PlainEntry { number, key: folded(path, old @ignore_case), is_exclusion }
  claim @added == old @added + [plain] and @ignore_case == old @ignore_case

  key = key_of(path, @ignore_case)
  var folder = top, start: Size = 0
  for at, char in key {
    invariant is_at(@tree.paths, folder, key, start, at)
    invariant @marks.size == @tree.paths.size and are_in_tree(@added, @tree.paths)
    invariant every other, spelled in @tree.paths {
      are_marks_so_far(@marks[other], spelled, @added, plain, start)
    }

    if char != separator { continue }
    folder = add_folder(edit @tree, edit @marks, folder, key[start..at])
    start = at + 1
    if not is_exclusion { @marks[folder].inclusion = number }
  }

  whole = add_folder(edit @tree, edit @marks, folder, key[start..])
  @marks[whole].own = number
  if is_exclusion {
    @marks[whole].exclusion = number

    // With a final slash, as in `!build/`, the last name is empty, and it's `build` that's
    // excluded.
    has_final_slash = start == key.size
    if has_final_slash { @marks[folder].exclusion = number }
  }

  @added = proof_only(@added + [plain])
}

fn add_folder(edit tree: FolderTree, edit marks: List<Marks>, parent: Size, name: [Char]) -> Size {
  proved require parent < tree.paths.size, every char in name { char != '/' }

  folder = tree.add(parent, name)
  if folder == marks.size { marks.push(Marks {}) }
  folder
}

// Returns the last entry that's this path, or that excludes one of its folders.
pub fn PathIndex.last_to_apply(self, path: [Char]) -> Size? {
  claim is_last(@added, :applies, folded(path, @ignore_case), result)

  if @tree.is_empty() { return none }
  key = key_of(path, @ignore_case)
  descent = @descend(key)
  end = descent.end else return descent.exclusion
  whole = @tree.find(end.folder, key[end.name_start..]) else return descent.exclusion
  later_of(descent.exclusion, @marks[whole].own)
}

// Returns the last entry that includes a path below the folder, or that excludes it or a folder
// above it. The folder has its final slash.
pub fn PathIndex.last_for_folder(self, prefix: [Char]) -> Size? {
  proved require prefix.last() == '/'
  claim is_last(@added, :bears_on_folder, folded(prefix, @ignore_case), result)

  if @tree.is_empty() { return none }
  descent = @descend(key_of(prefix, @ignore_case))
  end = descent.end else return descent.exclusion
  later_of(descent.exclusion, @marks[end.folder].inclusion)
}

fn PathIndex.descend(self, key: [Char]) -> Descent {
  claim is_last(@added, :excludes_a_folder, key, result.exclusion)
  claim if result.end is some(end) {
    is_at(@tree.paths, end.folder, key, end.name_start, key.size)
  } else {
    every plain in @added { not key.is_prefix_of(plain.key) }
  }

  var folder = top, start: Size = 0, exclusion: Size? = none
  for at, char in key {
    invariant is_at(@tree.paths, folder, key, start, at)
    invariant is_last_exclusion_so_far(@added, key, at, exclusion)

    if char != separator { continue }
    name = key[start..at]
    folder = @tree.find(folder, name) else return Descent { exclusion, end: none }
    start = at + 1
    if names.is_unlisted(name, dot: '.') { continue }
    exclusion = later_of(exclusion, @marks[folder].exclusion)
  }

  Descent { exclusion, end: Place { folder, name_start: start } }
}

fn later_of(first: Size?, second: Size?) -> Size? {
  max(first else return second, second else return first)
}

fn key_of(path: [Char], ignore_case: Bool) -> List<Char> {
  claim result == folded(path, ignore_case)

  if ignore_case { path.map(char => char.lower_ascii()) } else { path }
}
