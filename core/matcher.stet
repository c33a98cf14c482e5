// Matches a path by following every way through the segments at once, one character at a time.
// It never backtracks, and visits each state at most once for each character.
import ./segments { Segment, separator }
import ./states { State, StateSet }

pub fn matches(segments: [Segment], path: [Char]) -> Bool {
  states_after(segments, path).has(State { at: segments.size })
}

// Returns true only if no path that begins with `prefix` can match.
pub fn rules_out(segments: [Segment], prefix: [Char]) -> Bool {
  states_after(segments, prefix).members.is_empty()
}

// Returns the characters that every matching path begins with, up to the first wildcard or the
// first place where alternatives differ.
pub fn fixed_prefix(segments: [Segment]) -> List<Char> {
  var current = first_states(segments), next = StateSet.new(segments.size), prefix = List<Char>()

  // Each of the characters comes from a segment of its own.
  for _ in 0..segments.size {
    char = required_char(segments, current.members) else break
    prefix.push(char)
    advance(segments, current, char, edit next)
    swap(edit current, edit next)
  }

  prefix
}

// Returns the character that has to come next, if the states leave no choice.
fn required_char(segments: [Segment], states: [State]) -> Char? {
  var required: Char? = none
  for state in states {
    match try segments.get(state.at) {
      :literal(char) if required is none or required == char => required = char
      :literal(_) | :any_char | :class(_) | :star | :double_star => return none
      :fork(_) | :jump(_) => {}
    }
  }

  required
}

// Returns the states that a match may be in before it has read anything.
fn first_states(segments: [Segment]) -> StateSet {
  var states = StateSet.new(segments.size)
  states.add(State { at: 0 })
  add_free_moves(segments, edit states, at_name_start: true)
  states
}

// Returns the states that a match may be in once it has read all of `text`.
fn states_after(segments: [Segment], text: [Char]) -> StateSet {
  var current = first_states(segments), next = StateSet.new(segments.size)
  for char in text {
    advance(segments, current, char, edit next)
    swap(edit current, edit next)
    if current.members.is_empty() { break }
  }

  current
}

// Fills `next` with the states that `current` leads to by reading one character.
fn advance(segments: [Segment], current: StateSet, char: Char, edit next: StateSet) {
  next.clear()
  for state in current.members {
    if state_after(segments, state, char) is some(target) { next.add(target) }
  }

  add_free_moves(segments, edit next, at_name_start: char == separator)
}

// Returns where reading `char` leads, or none if this state can't read it.
fn state_after(segments: [Segment], state: State, char: Char) -> State? {
  if state.skips_separator { return none }
  following = State { at: state.at + 1 }
  match try segments.get(state.at) {
    :literal(expected) => if char == expected { following } else { none }
    :any_char => if char != separator { following } else { none }
    :class(class) => if char != separator and class.has(char) { following } else { none }
    :star => if char != separator { state } else { none }
    :double_star => state
    :fork(_) | :jump(_) => none
  }
}

// Adds every state that can be reached without reading a character.
fn add_free_moves(segments: [Segment], edit states: StateSet, at_name_start: Bool) {
  var visited: Size = 0
  while visited < states.members.size {
    (first, second) = free_moves(segments, states.members[visited], at_name_start)
    if first is some(target) { states.add(target) }
    if second is some(target) { states.add(target) }
    visited += 1
  }
}

// Returns the states, at most two, that this one leads to without reading a character.
fn free_moves(segments: [Segment], state: State, at_name_start: Bool) -> (State?, State?) {
  segment = segments.get(state.at) else return (none, none)
  following = State { at: state.at + 1 }
  match segment {
    :fork(at) => (State { ..state, at: following.at }, State { ..state, at })
    :jump(at) => (State { ..state, at }, none)
    :literal(char) if char == separator and state.skips_separator => (following, none)
    _ if state.skips_separator => (none, none)
    :double_star if at_name_start => (following, State { ..following, skips_separator: true })
    :star | :double_star => (following, none)
    :literal(_) | :any_char | :class(_) => (none, none)
  }
}
