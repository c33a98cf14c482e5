// Matches a path by following every way through the segments at once, one character at a time.
// It never backtracks, and visits each state at most once for each character.
import ./segments { Segment, separator }
import ./states { State, StateSet }

pub fn matches(segments: [Segment], path: [Char]) -> Bool {
  states_after(segments, path).has(State { at: segments.size })
}

// Returns the states that a match may be in once it has read all of `text`.
fn states_after(segments: [Segment], text: [Char]) -> StateSet {
  var current = StateSet.new(segments.size), next = StateSet.new(segments.size)
  current.add(State { at: 0 })
  add_free_moves(segments, edit current)
  for char in text {
    advance(segments, current, char, edit next)
    swap(edit current, edit next)
    if current.members.is_empty() { break }
  }

  current
}

// Fills `next` with the states that `current` leads to by reading one character.
fn advance(segments: [Segment], current: StateSet, char: Char, edit next: StateSet) {
  next.clear()
  for state in current.members {
    if state_after(segments, state, char) is some(target) { next.add(target) }
  }

  add_free_moves(segments, edit next)
}

// Returns where reading `char` leads, or none if this state can't read it.
fn state_after(segments: [Segment], state: State, char: Char) -> State? {
  following = State { at: state.at + 1 }
  match try segments.get(state.at) {
    :literal(expected) => if char == expected { following } else { none }
    :any_char => if char != separator { following } else { none }
    :class(class) => if char != separator and class.has(char) { following } else { none }
    :star => if char != separator { state } else { none }
    :fork(_) | :jump(_) => none
  }
}

// Adds every state that can be reached without reading a character.
fn add_free_moves(segments: [Segment], edit states: StateSet) {
  var visited: Size = 0
  while visited < states.members.size {
    (first, second) = free_moves(segments, states.members[visited])
    if first is some(target) { states.add(target) }
    if second is some(target) { states.add(target) }
    visited += 1
  }
}

// Returns the states, at most two, that this one leads to without reading a character.
fn free_moves(segments: [Segment], state: State) -> (State?, State?) {
  segment = segments.get(state.at) else return (none, none)
  following = State { at: state.at + 1 }
  match segment {
    :literal(_) | :any_char | :class(_) => (none, none)
    :star => (following, none)
    :fork(at) => (following, State { at })
    :jump(at) => (State { at }, none)
  }
}
