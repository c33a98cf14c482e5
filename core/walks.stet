// Chooses where to start walking, so that each base is reached exactly once.

// A walk reaches a base below this one just if they have the same root.
type Start { base: Text, root_size: Size }

// Sorts the bases, and leaves out each one that a walk from another reaches.
pub fn starts(take bases: Set<Text>) -> List<Text> {
  var sorted = bases.into_list(), kept = List<Start>()
  sorted.sort()
  for base in take sorted {
    // What's below a base is sorted straight after it, so only the latest start can reach this one.
    root_size = root_size_of(base)
    latest = kept.last_where(start => start.root_size == root_size)
    if latest is some(start) and base.starts_with(start.base) { continue }
    kept.push(Start { base, root_size })
  }

  kept.map(start => start.base)
}

// A base's root is all of it up to its last name that's empty, `.` or `..`, and that name's slash.
// No folder lists such a name, so a walk has to start past it.
fn root_size_of(base: [u8]) -> Size {
  var root_size: Size = 0, name_start: Size = 0
  for at, byte in base {
    if byte != '/' { continue }
    if base[name_start..at] is "" | "." | ".." { root_size = at + 1 }
    name_start = at + 1
  }

  root_size
}
