// Why comparing each base with one earlier start is enough.
part of walks

spec fn is_root_size(base: [u8], size: Int) -> Bool {
  0 <= size <= base.size
    and (size == 0 or ends_unlisted_name(base, size - 1))
    and every at in size..base.size { not ends_unlisted_name(base, at) }
}

// The starts are in order, and none reaches a later one.
spec fn are_apart(kept: [Start]) -> Bool {
  every j in 0..kept.size {
    every i in 0..j {
      kept[i].base < kept[j].base and not reaches(kept[i].base, kept[j].base)
    }
  }
}

proof fn between_shares_prefix(first: Str, middle: Str, last: Str) {
  require first < middle, middle < last, first.bytes.is_prefix_of(last.bytes)

  claim first.bytes.is_prefix_of(middle.bytes)

  size = min(first.size, middle.size)
  if first.bytes[..size] == middle.bytes[..size] { less_past(first, middle, size) }
}

proof fn only_latest_reaches(kept: [Start], base: Str, root_size: Int) {
  require are_apart(kept), is_root_size(base, root_size)
  require every start in kept {
    start.base < base and is_root_size(start.base, start.root_size)
  }

  claim (any start in kept { reaches(start.base, base) })
    == (kept.last_where(start => start.root_size == root_size) is some(latest)
      and base.starts_with(latest.base))

  last = kept.find_last_where(start => start.root_size == root_size) else return
  prove every i in 0..last { not reaches(kept[i].base, base) } by {
    if reaches(kept[i].base, base) { between_shares_prefix(kept[i].base, kept[last].base, base) }
  }
}

// Two walks come to the same folder only if the first comes to where the second starts.
proof fn walks_are_apart(first: Str, second: Str, folder: [u8]) {
  require first < second, not reaches(first, second)

  claim not (reaches(first, folder) and reaches(second, folder))

  if not (reaches(first, folder) and reaches(second, folder)) { return }
  less_past(first, second, min(first.size, second.size))
}

// Dropping some of the starts loses only the bases that those reach.
pub proof fn fewer_starts(starts: [Text], kept: [Text]) {
  require every start in kept { starts.has(start) }
  require every at in 1..kept.size { kept[at - 1] < kept[at] }

  claim every base: Text {
    if is_reached_once(starts, base) {
      is_reached_once(kept, base)
        or any start in starts { reaches(start, base) and not kept.has(start) }
    }
  }
}
