// Why the search finds just the bases that meaning.stet lists.
part of own_bases

spec fn has_separator(segments: [Segment], at: Int) -> Bool {
  any base in bases_from(segments, at) { not base.is_empty() }
}

spec fn is_outlook(segments: [Segment], at: Int, outlook: Outlook) -> Bool {
  outlook.has_separator == has_separator(segments, at)
    and outlook.can_stop == bases_from(segments, at).has([])
}

spec fn are_outlooks(segments: [Segment], outlooks: [Outlook]) -> Bool {
  outlooks.size == segments.size + 1
    and every at, outlook in outlooks { is_outlook(segments, at, outlook) }
}

spec fn are_bases(segments: [Segment], found: Set<Text>) -> Bool {
  every text in found { bases_from(segments, 0).has(text.char_list()) }
}

spec fn is_found(found: Set<Text>, base: [Char]) -> Bool {
  any text in found { text.char_list() == base }
}

// Every way on from the segment at `at` makes a base, if it comes after `spelled`.
spec fn leads_to(segments: [Segment], spelled: [Char], at: Int) -> Bool {
  opaque

  every rest in bases_from(segments, at) {
    if is_folder(spelled) or not rest.is_empty() { bases_from(segments, 0).has(spelled + rest) }
  }
}

// These three say that all that's left to try leads to real bases.
spec fn are_places(segments: [Segment], spelled: [Char], places: [Size]) -> Bool {
  every at in places { at <= segments.size and leads_to(segments, spelled, at) }
}

spec fn are_steps(segments: [Segment], spelled: [Char], steps: [Step]) -> Bool {
  opaque

  every step in steps {
    step.next <= segments.size and leads_to(segments, spelled + [step.char], step.next)
  }
}

spec fn are_branches(segments: [Segment], spelled: [Char], branches: [Branch]) -> Bool {
  opaque

  decreases branches.size

  branch = branches.last() else return true
  branch.depth < spelled.size
    and not branch.steps.is_empty()
    and (every step in branch.steps { spelled[branch.depth] < step.char })
    and are_steps(segments, spelled[..branch.depth], branch.steps)
    and are_branches(segments, spelled[..branch.depth], branches[..branches.size - 1])
}

// The base is `spelled` and then one of the ways on from the segment at `at`.
spec fn gives(segments: [Segment], spelled: [Char], at: Int, base: [Char]) -> Bool {
  opaque

  spelled.is_prefix_of(base) and bases_from(segments, at).has(base[spelled.size..])
}

// These three say that a base is among what's left to try.
spec fn places_give(segments: [Segment], spelled: [Char], places: [Size], base: [Char]) -> Bool {
  any at in places { gives(segments, spelled, at, base) }
}

spec fn steps_give(segments: [Segment], spelled: [Char], steps: [Step], base: [Char]) -> Bool {
  any step in steps { gives(segments, spelled + [step.char], step.next, base) }
}

spec fn branches_give(
  segments: [Segment],
  spelled: [Char],
  branches: [Branch],
  base: [Char],
) -> Bool {
  opaque

  decreases branches.size

  branch = branches.last() else return false
  branch.depth < spelled.size
    and (steps_give(segments, spelled[..branch.depth], branch.steps, base)
      or branches_give(segments, spelled[..branch.depth], branches[..branches.size - 1], base))
}

// Each state has a separator ahead, and only ways on that one of the places has.
spec fn come_from(segments: [Segment], places: [Size], states: [State]) -> Bool {
  every state in states {
    state.at < segments.size
      and not state.skips_separator
      and has_separator(segments, state.at)
      and comes_from(segments, places, state.at)
  }
}

spec fn comes_from(segments: [Segment], places: [Size], at: Int) -> Bool {
  every rest in bases_from(segments, at) {
    any place in places { bases_from(segments, place).has(rest) }
  }
}

spec fn covers(segments: [Segment], states: [State], at: Int) -> Bool {
  if has_separator(segments, at) {
    any state in states { state.at == at }
  }
}

spec fn has_moves_of(segments: [Segment], states: [State], at: Int) -> Bool {
  match segments.get(at) {
    some(:fork(target)) => covers(segments, states, at + 1) and covers(segments, states, target)
    some(:jump(target)) => covers(segments, states, target)
    else => true
  }
}

// Forks and jumps go forward, so they end at the character that a way on begins with.
proof fn follow_moves(segments: [Segment], states: [State], at: Int, rest: [Char]) {
  require leads_forward(segments),
    every state in states { has_moves_of(segments, states, state.at) }
  require covers(segments, states, at), bases_from(segments, at).has(rest), not rest.is_empty()
  decreases segments.size - at

  claim any state in states {
    segments.get(state.at) == :literal(rest[0])
      and bases_from(segments, state.at + 1).has(rest[1..])
  }

  if segments.get(at) is some(:fork(target) | :jump(target)) {
    follow_moves(
      segments,
      states,
      if bases_from(segments, target).has(rest) { target } else { at + 1 },
      rest,
    )
  }
}

proof fn leads_to_states(segments: [Segment], spelled: [Char], places: [Size], states: [State]) {
  require are_places(segments, spelled, places), come_from(segments, places, states)

  claim every state in states { leads_to(segments, spelled, state.at) }
}

proof fn steps_replace_places(
  segments: [Segment],
  spelled: [Char],
  places: [Size],
  states: [State],
  steps: [Step],
) {
  require leads_forward(segments),
    are_places(segments, spelled, places),
    come_from(segments, places, states)
  require every at in places { covers(segments, states, at) }
  require every state in states { has_moves_of(segments, states, state.at) }
  require every step in steps {
    any state in states {
      step.next == state.at + 1 and segments[state.at] == :literal(step.char)
    }
  }

  require every state in states {
    if segments[state.at] is :literal(char) {
      any step in steps { step.next == state.at + 1 and step.char == char }
    }
  }

  claim are_steps(segments, spelled, steps)
  claim every base in bases_from(segments, 0) {
    if base != spelled and places_give(segments, spelled, places, base) {
      steps_give(segments, spelled, steps, base)
    }
  }

  prove every base in bases_from(segments, 0) {
    every at in places {
      if base != spelled and gives(segments, spelled, at, base) {
        steps_give(segments, spelled, steps, base)
      }
    }
  } by {
    follow_moves(segments, states, at, base[spelled.size..])
  }
}

proof fn backing_up(segments: [Segment], spelled: [Char], branches: [Branch]) {
  require are_branches(segments, spelled, branches)

  claim every base in bases_from(segments, 0) {
    branches_give(segments, spelled, branches, base)
      == (branches.last() is some(branch)
        and (steps_give(segments, spelled[..branch.depth], branch.steps, base)
          or branches_give(segments, spelled[..branch.depth], branches[..branches.size - 1], base)))
  }
}

spec fn is_split(steps: [Step], char: Char, others: [Step], places: [Size]) -> Bool {
  (every step in steps {
    if step.char == char { places.has(step.next) } else { others.has(step) }
  })
    and (every step in others { step.char != char and steps.has(step) })
    and every next in places { steps.has(Step { char, next }) }
}

proof fn going_on(
  segments: [Segment],
  spelled: [Char],
  branches: [Branch],
  steps: [Step],
  char: Char,
  others: [Step],
  places: [Size],
) {
  require are_steps(segments, spelled, steps), are_branches(segments, spelled, branches)
  require is_split(steps, char, others, places), every step in steps { char <= step.char }
  require spelled.size <= max_size, others.size <= max_size

  spec longer = spelled + [char]
  spec left = if others.is_empty() {
    branches
  } else {
    branches + [Branch { depth: spelled.size, steps: others }]
  }

  claim are_places(segments, longer, places)
  claim are_branches(segments, longer, left)
  claim every base in bases_from(segments, 0) {
    if steps_give(segments, spelled, steps, base)
        or branches_give(segments, spelled, branches, base) {
      places_give(segments, longer, places, base) or branches_give(segments, longer, left, base)
    }
  }
}
