// Matches a path by following every way through the segments at once, one character at a time.
// It never backtracks, and visits each state at most once for each character.
part proofs/matcher

import ./dead_ends
import ./grammar { max_size }
import ./meaning {
  AnyPath, fits, has_match_after, is_folder_match, is_folder_match_at, is_match, starts_name,
}
import ./names
import ./segments { Segment, leads_forward, separator, starts_with_literals }
import ./states { State, StateSet }

pub fn matches(segments: [Segment], path: [Char]) -> Bool {
  proved require leads_forward(segments)
  claim result == is_match(segments, path)

  states = states_after(segments, path)
  proof closed_set_fits_directly(segments, states.members, path, path.size)
  states.has(State { at: segments.size })
}

// Returns whether one of the path's folders matches, with or without its final slash. It reads the
// path once, since matching each folder afresh would take time in the square of the path's depth.
pub fn matches_a_folder(segments: [Segment], path: [Char]) -> Bool {
  proved require leads_forward(segments)
  claim result == is_folder_match(segments, path)

  finished = State { at: segments.size }
  var current = first_states(segments), next = StateSet.new(segments.size)
  var name_start: Size = 0
  for position, char in path {
    invariant name_start <= position and starts_name(path, name_start)
    invariant every inside in name_start..position { path[inside] != '/' }

    // The states depend only on what's been read, so they're those of a match of just that much.
    invariant follows(segments, current.members, path[..position])

    // No folder has matched so far.
    invariant every at in 0..position { not is_folder_match_at(segments, path, at) }

    is_folder = char == separator and not names.is_unlisted(path[name_start..position], dot: '.')
    if char == separator { name_start = position + 1 }
    proof end_means_match(segments, current.members, path[..position])
    if is_folder and current.has(finished) { return true }

    advance(segments, current, char, edit next)
    proof follows_one_more(segments, current.members, next.members, path, position)
    swap(edit current, edit next)
    if is_folder and current.has(finished) { return true }
    if current.members.is_empty() { break }
  }

  false
}

// Returns whether no path that begins with `prefix` can match.
pub fn rules_out(segments: [Segment], prefix: [Char]) -> Bool {
  proved require leads_forward(segments)
  claim result == not has_match_after(segments, prefix)

  states = states_after(segments, prefix)
  if states.members.is_empty() { return true }

  // A state that skips a separator has already led to a plain one, if there's a separator to skip.
  is_dead = dead_ends.find(segments)
  way_on = states.members.first_where(state => not state.skips_separator and not is_dead[state.at])
  proof if way_on is some(state) {
    dead_ends.others_can_finish(segments, is_dead, state.at, prefix)
  }

  prove every path: AnyPath {
    if prefix.is_prefix_of(path.chars) and is_match(segments, path.chars) { way_on is not none }
  } by {
    match_has_way_on(segments, is_dead, states.members, path.chars, prefix.size)
  }

  way_on is none
}

// After alternatives that differ only in length, as in {,a}{,a}aaaa, `fixed_prefix` comes to the
// same segments again and again. It stops once it has done the work of this many passes over the
// pattern, since its time would otherwise grow with the square of the pattern's length.
const max_passes = 64

// Returns characters that every matching path begins with, up to the first wildcard, the first
// place where alternatives differ, or the limit of `max_passes`.
pub fn fixed_prefix(segments: [Segment]) -> List<Char> {
  proved require leads_forward(segments)
  claim every path: AnyPath {
    if is_match(segments, path.chars) { result.is_prefix_of(path.chars) }
  }

  // It has all the ordinary characters that the pattern begins with.
  claim every at, segment in segments {
    if starts_with_literals(segments, at + 1) {
      at < result.size and segment == :literal(result[at])
    }
  }

  var current = first_states(segments), next = StateSet.new(segments.size), prefix = List<Char>()
  var visits_left = max_passes * segments.size

  // Each of the characters comes from a segment of its own.
  for _ in 0..segments.size {
    invariant if starts_with_literals(segments, prefix.size + 1) {
      is_only_at(current.members, prefix.size) and visits_left >= segments.size - prefix.size
    }

    invariant is_closed(segments, current.members, starts_name(prefix, prefix.size))
    invariant every path: AnyPath {
      if is_match(segments, path.chars) {
        prefix.is_prefix_of(path.chars)
          and any_fits(segments, current.members, path.chars, prefix.size)
      }
    }

    if current.members.size > visits_left { break }
    visits_left -= current.members.size

    char = required_char(segments, current.members) else break
    prove every path: AnyPath {
      if is_match(segments, path.chars) {
        prefix.size < path.chars.size and path.chars[prefix.size] == char
      }
    } by {
      closed_set_fits_directly(segments, current.members, path.chars, prefix.size)
    }

    prefix.push(char)
    advance(segments, current, char, edit next)
    swap(edit current, edit next)
  }

  prefix
}

// Returns the character that has to come next, if the states leave no choice.
fn required_char(segments: [Segment], states: [State]) -> Char? {
  claim if result is some(char) {
    every state in states { reads_only(segments, state, char) }
  }

  claim if states.size == 1 and segments.get(states[0].at) is some(:literal(char)) {
    result == char
  }

  var required: Char? = none
  for index, state in states {
    invariant every char: Char {
      if required is none or required == char {
        every done in states[..index] { reads_only(segments, done, char) }
      }
    }

    match try segments.get(state.at) {
      :literal(char) if required is none or required == char => required = char
      :literal(_) | :any_char | :class(_) | :star | :double_star => return none
      :fork(_) | :jump(_) => {}
    }
  }

  required
}

// Returns the states that a match may be in before it has read anything.
fn first_states(segments: [Segment]) -> StateSet {
  proved require leads_forward(segments)
  claim belongs(segments, result) and is_closed(segments, result.members, true)
  claim if starts_with_literals(segments, 1) { is_only_at(result.members, 0) }
  claim every path: AnyPath {
    any_fits(segments, result.members, path.chars, 0) == is_match(segments, path.chars)
  }

  var states = StateSet.new(segments.size)
  states.add(State { at: 0 })
  add_free_moves(segments, edit states, at_name_start: true)
  states
}

// Returns the states that a match may be in once it has read all of `text`.
fn states_after(segments: [Segment], text: [Char]) -> StateSet {
  proved require leads_forward(segments)
  claim belongs(segments, result)
    and is_closed(segments, result.members, starts_name(text, text.size))
  claim every path: AnyPath {
    if text.is_prefix_of(path.chars) {
      any_fits(segments, result.members, path.chars, text.size) == is_match(segments, path.chars)
    }
  }

  var current = first_states(segments), next = StateSet.new(segments.size)
  for position, char in text {
    // Whatever comes after the text, these states fit it just if the whole path matches.
    invariant is_closed(segments, current.members, starts_name(text, position))
    invariant every path: AnyPath {
      if text.is_prefix_of(path.chars) {
        any_fits(segments, current.members, path.chars, position) == is_match(segments, path.chars)
      }
    }

    advance(segments, current, char, edit next)
    swap(edit current, edit next)
    if current.members.is_empty() { break }
  }

  current
}

// Fills `next` with the states that `current` leads to by reading one character.
fn advance(segments: [Segment], current: StateSet, char: Char, edit next: StateSet) {
  proved require leads_forward(segments), belongs(segments, current), next.is_for(segments.size)
  claim belongs(segments, next) and is_closed(segments, next.members, char == separator)
  claim is_one_char_on(segments, current.members, char, next.members)
  claim every at in 0..segments.size - 1 {
    if is_only_at(current.members, at)
        and segments[at] == :literal(char)
        and segments[at + 1] is :literal(_) {
      is_only_at(next.members, at + 1)
    }
  }

  next.clear()
  for state in current.members {
    if state_after(segments, state, char) is some(target) { next.add(target) }
  }

  proof reading_keeps_matches(segments, current.members, char, next.members)

  add_free_moves(segments, edit next, at_name_start: char == separator)
}

// Returns where reading `char` leads, or none if this state can't read it.
fn state_after(segments: [Segment], state: State, char: Char) -> State? {
  if state.skips_separator { return none }
  segment = try segments.get(state.at)
  following = State { at: state.at + 1 }
  match segment {
    :literal(expected) => if char == expected { following } else { none }
    :any_char => if char != separator { following } else { none }
    :class(class) => if char != separator and class.has(char) { following } else { none }
    :star => if char != separator { state } else { none }
    :double_star => state
    :fork(_) | :jump(_) => none
  }
}

// Adds every state that can be reached without reading a character.
fn add_free_moves(segments: [Segment], edit states: StateSet, at_name_start: Bool) {
  proved require leads_forward(segments), belongs(segments, states)
  claim belongs(segments, states) and is_closed(segments, states.members, at_name_start)
  claim same_matches(segments, old states.members, states.members, at_name_start)
  claim every at, segment in segments {
    if is_only_at(old states.members, at) and segment is :literal(_) {
      is_only_at(states.members, at)
    }
  }

  // This runs after each character, so it limits the states to follow, whatever the braces are.
  claim states.members.size <= 2 * (segments.size + 1)

  var visited: Size = 0
  while visited < states.members.size {
    decreases 2 * (segments.size + 1) - visited

    // The states before `visited` have had their moves added, and the rest are the queue.
    invariant every index in 0..visited {
      has_moves_of(segments, states.members, states.members[index], at_name_start)
    }

    proof states.size_is_bounded(segments.size)
    (first, second) = free_moves(segments, states.members[visited], at_name_start)
    if first is some(target) { states.add(target) }
    if second is some(target) { states.add(target) }
    visited += 1
  }
}

// Returns the states, at most two, that this one leads to without reading a character.
fn free_moves(segments: [Segment], state: State, at_name_start: Bool) -> (State?, State?) {
  segment = segments.get(state.at) else return (none, none)
  following = State { at: state.at + 1 }
  match segment {
    :fork(at) => (State { ..state, at: following.at }, State { ..state, at })
    :jump(at) => (State { ..state, at }, none)
    :literal(char) if char == separator and state.skips_separator => (following, none)
    _ if state.skips_separator => (none, none)
    :double_star if at_name_start => (following, State { ..following, skips_separator: true })
    :star | :double_star => (following, none)
    :literal(_) | :any_char | :class(_) => (none, none)
  }
}
