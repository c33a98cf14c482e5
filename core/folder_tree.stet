// Numbers a set of folders, so that a path can be followed down through them a name at a time.
// Looking up each of a path's folders whole would take time in the square of the path's depth.

pub const top: Size = 0

// A folder's key is its parent's number and its own name.
pub type FolderTree { numbers: Map<(Size, List<Char>), Size> }

pub fn FolderTree.new() -> FolderTree { FolderTree { numbers: Map() } }

pub fn FolderTree.is_empty(self) -> Bool { @numbers.is_empty() }

pub fn FolderTree.find(self, parent: Size, name: [Char]) -> Size? {
  @numbers.get((parent, copy name))
}

// Returns the folder's number, which is the next one if the folder is new.
pub fn FolderTree.add(edit self, parent: Size, name: [Char]) -> Size {
  @numbers.get_or_insert((parent, copy name), @numbers.size + 1)
}
