// Numbers a set of folders, so that a path can be followed down through them a name at a time.
// Looking up each of a path's folders whole would take time in the square of the path's depth.
import ./meaning { is_folder }

pub const top: Size = 0

pub type FolderTree {
  numbers: Map<(Size, List<Char>), Size>,  // The key is the parent's number and the folder's name.

  // Each folder's path, with its final slash.
  pub readonly paths: ProofOnly<List<List<Char>>>,
}
  claim @paths.size == @numbers.size + 1 and @paths[top].is_empty()
  claim every path in @paths { is_folder(path) }
  claim @paths.all_distinct(path => path)
  claim every key, number in @numbers {
    key.0 < @paths.size
      and number < @paths.size
      and @paths[number] == child_of(@paths[key.0], key.1)
  }

  // From any folder, there's a step toward each one below it.
  claim every parent, above in @paths {
    every below in @paths {
      every end in above.size..below.size {
        if is_next_name(above, below, end) { @numbers.has((parent, below[above.size..end])) }
      }
    }
  }

pub spec fn child_of(folder: [Char], name: [Char]) -> List<Char> { folder + name + ['/'] }

// The path begins with the folder, and the name after that ends with a slash at `end`.
spec fn is_next_name(folder: [Char], path: [Char], end: Int) -> Bool {
  folder.is_prefix_of(path)
    and path.get(end) == '/'
    and every at in folder.size..end { path[at] != '/' }
}

pub fn FolderTree.new() -> FolderTree {
  claim result.paths.size == 1

  FolderTree { numbers: Map(), paths: proof_only([[]]) }
}

pub fn FolderTree.is_empty(self) -> Bool {
  claim result == (@paths.size == 1)

  @numbers.is_empty()
}

pub fn FolderTree.find(self, parent: Size, name: [Char]) -> Size? {
  proved require parent < @paths.size, every char in name { char != '/' }
  spec child = child_of(@paths[parent], name)
  claim if result is some(number) {
    number < @paths.size and @paths[number] == child
  } else {
    every path in @paths { not child.is_prefix_of(path) }
  }

  @numbers.get((parent, copy name))
}

// Returns the folder's number, which is the next one if the folder is new.
pub fn FolderTree.add(edit self, parent: Size, name: [Char]) -> Size {
  proved require parent < @paths.size, every char in name { char != '/' }
  spec child = child_of((old @paths)[parent], name)
  claim result < @paths.size and @paths[result] == child
  claim if result < (old @paths).size {
    @paths == old @paths
  } else {
    @paths == old @paths + [child] and every path in old @paths { not child.is_prefix_of(path) }
  }

  proof next_step(self, parent, name)
  next = @numbers.size + 1
  number = @numbers.get_or_insert((parent, copy name), next)
  @paths = proof_only(if number == next { @paths + [child] } else { @paths })
  number
}

// So a folder that's new has nothing below it yet.
proof fn next_step(tree: FolderTree, parent: Size, name: [Char]) {
  require parent < tree.paths.size, every char in name { char != '/' }

  spec child = child_of(tree.paths[parent], name)
  claim every path in tree.paths {
    if child.is_prefix_of(path) { tree.numbers.has((parent, name)) }
  }
}
