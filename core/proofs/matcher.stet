// Why following sets of states gives the answers that meaning.stet asks for.
part of matcher

spec fn state_fits(segments: [Segment], state: State, path: [Char], position: Int) -> Bool {
  fits(segments, state.at, state.skips_separator, path, position)
}

spec fn any_fits(segments: [Segment], states: [State], path: [Char], position: Int) -> Bool {
  any state in states { state_fits(segments, state, path, position) }
}

// The set is the right size for these segments, and holds only their states.
spec fn belongs(segments: [Segment], states: StateSet) -> Bool {
  states.is_for(segments.size) and every state in states.members { state.at <= segments.size }
}

spec fn has_moves_of(
  segments: [Segment],
  states: [State],
  state: State,
  at_name_start: Bool,
) -> Bool {
  (first, second) = free_moves(segments, state, at_name_start)
  (if first is some(target) { states.has(target) })
    and (if second is some(target) { states.has(target) })
}

// No free move leads out of the set.
spec fn is_closed(segments: [Segment], states: [State], at_name_start: Bool) -> Bool {
  every state in states { has_moves_of(segments, states, state, at_name_start) }
}

// The state fits without making a free move first.
spec fn fits_directly(segments: [Segment], state: State, path: [Char], position: Int) -> Bool {
  if position < 0 or position >= path.size {
    position == path.size and state.at == segments.size and not state.skips_separator
  } else {
    state_after(segments, state, path[position]) is some(target)
      and state_fits(segments, target, path, position + 1)
  }
}

// Free moves go forward, so in a closed set they end at a state that fits directly.
proof fn follow_moves(
  segments: [Segment],
  states: [State],
  state: State,
  path: [Char],
  position: Int,
) {
  require leads_forward(segments), state.at <= segments.size, 0 <= position <= path.size
  require is_closed(segments, states, starts_name(path, position))
  require states.has(state), state_fits(segments, state, path, position)
  decreases segments.size - state.at

  claim any member in states { fits_directly(segments, member, path, position) }

  (first, second) = free_moves(segments, state, starts_name(path, position))
  if first is some(target) and state_fits(segments, target, path, position) {
    follow_moves(segments, states, target, path, position)
  } else if second is some(target) and state_fits(segments, target, path, position) {
    follow_moves(segments, states, target, path, position)
  }
}

proof fn closed_set_fits_directly(
  segments: [Segment],
  states: [State],
  path: [Char],
  position: Int,
) {
  require leads_forward(segments), 0 <= position <= path.size
  require every state in states { state.at <= segments.size }
  require is_closed(segments, states, starts_name(path, position))

  claim any_fits(segments, states, path, position)
    == any state in states { fits_directly(segments, state, path, position) }

  prove every state in states {
    if state_fits(segments, state, path, position) {
      any member in states { fits_directly(segments, member, path, position) }
    }
  } by {
    follow_moves(segments, states, state, path, position)
  }
}

// The two sets match the same remainders of paths.
spec fn same_matches(
  segments: [Segment],
  first: [State],
  second: [State],
  at_name_start: Bool,
) -> Bool {
  every path: AnyPath {
    every position in 0..=path.chars.size {
      if starts_name(path.chars, position) == at_name_start {
        any_fits(segments, first, path.chars, position)
          == any_fits(segments, second, path.chars, position)
      }
    }
  }
}

// Where `char` comes next in a path, `after` matches what follows it just if `before` matches.
spec fn is_one_char_on(segments: [Segment], before: [State], char: Char, after: [State]) -> Bool {
  every path: AnyPath {
    every position in 0..path.chars.size {
      if path.chars[position] == char
          and is_closed(segments, before, starts_name(path.chars, position)) {
        any_fits(segments, after, path.chars, position + 1)
          == any_fits(segments, before, path.chars, position)
      }
    }
  }
}

proof fn reading_keeps_matches(segments: [Segment], before: [State], char: Char, after: [State]) {
  require leads_forward(segments), every state in before { state.at <= segments.size }
  require every state in before {
    if state_after(segments, state, char) is some(target) { after.has(target) }
  }

  require every target in after {
    any state in before { state_after(segments, state, char) == target }
  }

  claim is_one_char_on(segments, before, char, after)

  prove every path: AnyPath {
    every position in 0..path.chars.size {
      if path.chars[position] == char
          and is_closed(segments, before, starts_name(path.chars, position)) {
        any_fits(segments, after, path.chars, position + 1)
          == any_fits(segments, before, path.chars, position)
      }
    }
  } by {
    closed_set_fits_directly(segments, before, path.chars, position)
  }
}

// These are the states that a match may be in once it has read `text`.
spec fn follows(segments: [Segment], states: [State], text: [Char]) -> Bool {
  is_closed(segments, states, starts_name(text, text.size)) and every path: AnyPath {
    if text.is_prefix_of(path.chars) {
      any_fits(segments, states, path.chars, text.size) == is_match(segments, path.chars)
    }
  }
}

proof fn follows_one_more(
  segments: [Segment],
  before: [State],
  after: [State],
  text: [Char],
  at: Int,
) {
  require 0 <= at < text.size, follows(segments, before, text[..at])
  require is_one_char_on(segments, before, text[at], after),
    is_closed(segments, after, text[at] == '/')

  claim follows(segments, after, text[..at + 1])
}

proof fn end_means_match(segments: [Segment], states: [State], text: [Char]) {
  require leads_forward(segments), follows(segments, states, text), text.size <= max_size
  require segments.size <= max_size, every state in states { state.at <= segments.size }

  claim states.has(State { at: segments.size }) == is_match(segments, text)

  closed_set_fits_directly(segments, states, text, text.size)
}

// The state isn't the end, and can't read any other character.
spec fn reads_only(segments: [Segment], state: State, char: Char) -> Bool {
  state.at < segments.size
    and (segments[state.at] is :fork(_) | :jump(_) or segments[state.at] == :literal(char))
}

// If a closed set fits, then it has a state that's neither a dead end nor skipping a separator.
proof fn match_has_way_on(
  segments: [Segment],
  is_dead: [Bool],
  states: [State],
  path: [Char],
  position: Int,
) {
  require dead_ends.marks_dead_ends(segments, is_dead), 0 <= position <= path.size
  require every state in states { state.at <= segments.size }
  require is_closed(segments, states, starts_name(path, position))
  require any_fits(segments, states, path, position)

  claim any state in states { not state.skips_separator and not is_dead[state.at] }

  closed_set_fits_directly(segments, states, path, position)
  if states.first_where(member => fits_directly(segments, member, path, position)) is some(state) {
    dead_ends.dead_ends_never_fit(segments, is_dead, state.at, false, path, position)
  }
}

// There's no choice but to match the segment at `at` next.
spec fn is_only_at(states: [State], at: Int) -> Bool {
  states.size == 1 and states[0].at == at and not states[0].skips_separator
}
