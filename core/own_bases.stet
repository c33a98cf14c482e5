// Finds each alternative's own base, without writing out the braces. It spells the bases one
// character at a time, depth first, and follows together all the alternatives that spell the same.
import ./errors { TooManyBases }
import ./segments { Segment, leads_forward, separator }
import ./states { State, StateSet }

// What can come next from a segment, before any wildcard or class. With braces, both can be true.
type Outlook {
  has_separator: Bool,  // Some way on has a separator, so a base goes on through here.
  can_stop: Bool,       // Some way on has none, so it adds nothing to the base.
}

// A character that can be spelled next, and the index of the segment after it.
type Step { char: Char, next: Size }

// The steps that are still to be tried after the first `depth` characters.
type Branch { depth: Size, steps: List<Step> }

pub fn find(segments: [Segment], limit: Size) -> Set<Text> fails TooManyBases {
  proved require leads_forward(segments)

  outlooks = look_ahead(segments)
  var found = Set<Text>(), spelled = List<Char>(), branches = List<Branch>()
  var places: List<Size> = [0]  // Where the alternatives that begin with `spelled` have come to.
  var reached = StateSet.new(segments.size), visits = List.filled(segments.size + 1, 0)
  loop {
    if spelled.last() is none | some('/') and places.any(at => outlooks[at].can_stop) {
      found.put(Text.from_chars(spelled))
      if found.size > limit { fail TooManyBases { limit } }
    }

    follow_braces(segments, outlooks, places, edit reached)
    count_visits(reached.members, limit, edit visits)
    var steps = reached.members.filter_map(state => step_at(segments, state.at))
    if steps.is_empty() {
      branch = branches.pop() else return found
      spelled.truncate(branch.depth)
      steps = branch.steps
    }

    char = lowest_char(steps)
    others = steps.filter(step => step.char != char)
    if not others.is_empty() { branches.push(Branch { depth: spelled.size, steps: others }) }
    spelled.push(char)
    places.clear()
    for step in steps {
      if step.char == char { places.push(step.next) }
    }
  }
}

// Returns the outlook from each segment, and one more from the pattern's end.
fn look_ahead(segments: [Segment]) -> List<Outlook> {
  proved require leads_forward(segments)

  stop = Outlook { has_separator: false, can_stop: true }
  var outlooks = List.filled(segments.size + 1, stop)
  for at in reverse 0..segments.size {
    outlooks[at] = match segments[at] {
      :literal(char) if char == separator => Outlook { has_separator: true, can_stop: false }
      :literal(_) => outlooks[at + 1]
      :any_char | :class(_) | :star | :double_star => stop
      :jump(target) => outlooks[target]
      :fork(target) => Outlook {
        has_separator: outlooks[at + 1].has_separator or outlooks[target].has_separator,
        can_stop: outlooks[at + 1].can_stop or outlooks[target].can_stop,
      }
    }
  }

  outlooks
}

// Fills `reached` with the places and all that their forks and jumps lead to. It leaves out those
// with no separator ahead, since what they spell is in no base.
fn follow_braces(segments: [Segment], outlooks: [Outlook], places: [Size], edit reached: StateSet) {
  reached.clear()
  for at in places { reach(outlooks, at, edit reached) }

  var visited: Size = 0
  while visited < reached.members.size {
    at = reached.members[visited].at
    if segments[at] is :fork(_) { reach(outlooks, at + 1, edit reached) }
    if segments[at] is :fork(target) | :jump(target) { reach(outlooks, target, edit reached) }
    visited += 1
  }
}

fn reach(outlooks: [Outlook], at: Size, edit reached: StateSet) {
  if outlooks[at].has_separator { reached.add(State { at }) }
}

// Each visit to a segment comes after a different spelling, and the same ending would make each of
// those a different base. So the limit on bases also limits the passes over the pattern.
fn count_visits(states: [State], limit: Size, edit visits: [Int]) fails TooManyBases {
  for state in states {
    if visits[state.at] >= limit { fail TooManyBases { limit } }
    visits[state.at] += 1
  }
}

fn step_at(segments: [Segment], at: Size) -> Step? {
  if segments[at] is :literal(char) { Step { char, next: at + 1 } } else { none }
}

fn lowest_char(steps: [Step]) -> Char {
  var lowest = steps[0].char
  for step in steps {
    if step.char < lowest { lowest = step.char }
  }

  lowest
}
