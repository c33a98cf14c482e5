// Chooses where to start walking, so that each base is reached exactly once.
part proofs/walks

import ./names

// A walk from `start` comes to `base` if that begins with it, and has only listed names after it.
pub spec fn reaches(start: [u8], base: [u8]) -> Bool {
  start.is_prefix_of(base)
    and every at in start.size..base.size { not ends_unlisted_name(base, at) }
}

pub spec fn is_reached_once(starts: [Text], base: [u8]) -> Bool {
  (any start in starts { reaches(start, base) }) and every j in 0..starts.size {
    every i in 0..j { not (reaches(starts[i], base) and reaches(starts[j], base)) }
  }
}

// There's a slash at `at`, after a name that no folder lists, which is an empty one, `.` or `..`.
spec fn ends_unlisted_name(path: [u8], at: Int) -> Bool {
  path.get(at) == '/'
    and (starts_name(path, at)
      or (path.get(at - 1) == '.' and starts_name(path, at - 1))
      or (path.get(at - 1) == '.' and path.get(at - 2) == '.' and starts_name(path, at - 2)))
}

spec fn starts_name(path: [u8], at: Int) -> Bool { at == 0 or path.get(at - 1) == '/' }

// A walk reaches a base below this one just if they have the same root.
type Start { base: Text, root_size: Size }

// Sorts the bases, and leaves out each one that a walk from another reaches.
pub fn choose_starts(take bases: Set<Text>) -> List<Text> {
  claim every start in result { (old bases).has(start) }
  claim every base in old bases { is_reached_once(result, base) }
  claim every at in 1..result.size { result[at - 1] < result[at] }

  var sorted = bases.into_list(), kept = List<Start>()
  sorted.sort()
  spec all = sorted
  prove every j in 0..all.size {
    every i in 0..j { all[i] < all[j] }
  }

  for index, base in take sorted {
    invariant every done in all[..index] {
      any start in kept { reaches(start.base, done) }
    }

    invariant every start in kept { (old bases).has(start.base) }
    invariant are_apart(kept)  // This is why no base is reached twice.

    // What's below a base is sorted straight after it, so only the latest start can reach this one.
    root_size = root_size_of(base)
    proof only_latest_reaches(kept, base, root_size)
    latest = kept.last_where(start => start.root_size == root_size)
    if latest is some(start) and base.starts_with(start.base) { continue }
    kept.push(Start { base, root_size })
  }

  prove every base in old bases {
    every j in 0..kept.size {
      every i in 0..j {
        not (reaches(kept[i].base, base) and reaches(kept[j].base, base))
      }
    }
  } by {
    walks_are_apart(kept[i].base, kept[j].base, base)
  }

  kept.map(start => start.base)
}

// A base's root is all of it up to its last name that's empty, `.` or `..`, and that name's slash.
// No folder lists such a name, so a walk has to start past it.
fn root_size_of(base: [u8]) -> Size {
  claim is_root_size(base, result)

  var root_size: Size = 0, name_start: Size = 0
  for at, byte in base {
    invariant root_size <= name_start <= at and starts_name(base, name_start)
    invariant every inside in name_start..at { base[inside] != '/' }

    if byte != '/' { continue }
    if names.is_unlisted(base[name_start..at], dot: '.') { root_size = at + 1 }
    name_start = at + 1
  }

  root_size
}
