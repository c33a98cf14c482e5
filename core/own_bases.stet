// Finds each alternative's own base, without writing out the braces. It spells the bases one
// character at a time, depth first, and follows together all the alternatives that spell the same.
part proofs/own_bases, proofs/too_many_bases

import ./errors { TooManyBases }
import ./grammar { max_size }
import ./meaning { bases_from, count_bases, is_folder, without_repeats }
import ./segments { Segment, leads_forward, separator }
import ./states { State, StateSet }
import ./text_lemmas

// What can come next from a segment, before any wildcard or class. With braces, both can be true.
type Outlook {
  has_separator: Bool,  // Some way on has a separator, so a base goes on through here.
  can_stop: Bool,       // Some way on has none, so it adds nothing to the base.
}

// A character that can be spelled next, and the index of the segment after it.
type Step { char: Char, next: Size }

// The steps that are still to be tried after the first `depth` characters.
type Branch { depth: Size, steps: List<Step> }

// Returns the different bases, or fails if there are more than `limit`. Its time is in proportion
// to the limit times the number of segments, at worst.
pub fn find(segments: [Segment], limit: Size) -> Set<Text> fails TooManyBases {
  proved require leads_forward(segments)
  claim terminates
  claim fails == (count_bases(segments) > limit)
  claim if succeeds {
    (every text in result { bases_from(segments, 0).has(text.char_list()) })
      and every base in bases_from(segments, 0) {
        any text in result { text.char_list() == base }
      }
  }

  outlooks = look_ahead(segments)
  var found = Set<Text>(), spelled = List<Char>(), branches = List<Branch>()
  var places: List<Size> = [0]  // Where the alternatives that begin with `spelled` have come to.
  var reached = StateSet.new(segments.size), visits_left = List.filled(segments.size + 1, limit)
  spec var tried = List<List<Char>>()  // Every earlier value of `spelled`.
  loop {
    decreases visits_left.sum() + branches.sum(branch => branch.steps.size)

    invariant reached.is_for(segments.size) and visits_left.size == segments.size + 1
    invariant found.size <= limit and are_bases(segments, found)
    invariant are_places(segments, spelled, places)
    invariant are_branches(segments, spelled, branches)
    invariant every base in bases_from(segments, 0) {
      is_found(found, base)
        or places_give(segments, spelled, places, base)
        or branches_give(segments, spelled, branches, base)
    }

    invariant are_before(tried, spelled)
    invariant every at, left in visits_left { limit - left <= count_spellings(segments, tried, at) }

    // A folder is a base if some alternative spells no further one.
    if spelled.last() is none | some('/') and places.any(at => outlooks[at].can_stop) {
      folder = Text.from_chars(spelled)
      prove folder.char_list() == spelled
      prove bases_from(segments, 0).has(spelled)
      found.put(folder)
      proof found_are_counted(segments, found)
      if found.size > limit { fail TooManyBases { limit } }
    }

    prove are_bases(segments, found)
    prove every base in bases_from(segments, 0) {
      is_found(found, base)
        or (base != spelled and places_give(segments, spelled, places, base))
        or branches_give(segments, spelled, branches, base)
    }

    // Find what can be spelled next. If nothing can, go back to the latest branch.
    follow_braces(segments, outlooks, places, edit reached)
    spec earlier = tried
    spec tried = tried + [spelled]
    proof visits_are_counted(segments, earlier, spelled, places, reached.members)
    count_visits(reached.members, limit, edit visits_left)
    var steps = reached.members.filter_map(state => step_at(segments, state.at))
    proof steps_replace_places(segments, spelled, places, reached.members, steps)
    spec latest = spelled
    if steps.is_empty() {
      proof found_are_counted(segments, found)
      proof backing_up(segments, spelled, branches)
      branch = branches.pop() else return found
      spelled.truncate(branch.depth)
      steps = branch.steps
    }

    prove are_steps(segments, spelled, steps) and are_branches(segments, spelled, branches)
    prove every base in bases_from(segments, 0) {
      is_found(found, base)
        or steps_give(segments, spelled, steps, base)
        or branches_give(segments, spelled, branches, base)
    }

    // Spell one character, and leave the other choices for later. Each of those leads to a new
    // base.
    char = lowest_char(steps)
    others = take_steps(steps, char, edit places)
    proof going_on(segments, spelled, branches, steps, char, others, places)
    if not others.is_empty() { branches.push(Branch { depth: spelled.size, steps: others }) }
    proof next_is_later(earlier, latest, spelled, char)
    spelled.push(char)
  }
}

// Returns the outlook from each segment, and one more from the pattern's end.
fn look_ahead(segments: [Segment]) -> List<Outlook> {
  proved require leads_forward(segments)
  claim are_outlooks(segments, result)

  stop = Outlook { has_separator: false, can_stop: true }
  var outlooks = List.filled(segments.size + 1, stop)
  for at in reverse 0..segments.size {
    invariant every done in at..=segments.size { is_outlook(segments, done, outlooks[done]) }

    outlooks[at] = match segments[at] {
      :literal(char) if char == separator => Outlook { has_separator: true, can_stop: false }
      :literal(_) => outlooks[at + 1]
      :any_char | :class(_) | :star | :double_star => stop
      :jump(target) => outlooks[target]
      :fork(target) => Outlook {
        has_separator: outlooks[at + 1].has_separator or outlooks[target].has_separator,
        can_stop: outlooks[at + 1].can_stop or outlooks[target].can_stop,
      }
    }
  }

  outlooks
}

// Fills `reached` with the places and all that their forks and jumps lead to. It leaves out those
// with no separator ahead, since what they spell is in no base.
fn follow_braces(segments: [Segment], outlooks: [Outlook], places: [Size], edit reached: StateSet) {
  proved require leads_forward(segments), are_outlooks(segments, outlooks)
  proved require reached.is_for(segments.size), every at in places { at <= segments.size }
  claim reached.is_for(segments.size)
  claim come_from(segments, places, reached.members)
  claim every at in places { covers(segments, reached.members, at) }
  claim every state in reached.members { has_moves_of(segments, reached.members, state.at) }

  reached.clear()
  for at in places { reach(outlooks, at, edit reached) }

  var visited: Size = 0
  while visited < reached.members.size {
    decreases 2 * (segments.size + 1) - visited
    invariant every index in 0..visited {
      has_moves_of(segments, reached.members, reached.members[index].at)
    }

    proof reached.size_is_bounded(segments.size)
    at = reached.members[visited].at
    if segments[at] is :fork(_) { reach(outlooks, at + 1, edit reached) }
    if segments[at] is :fork(target) | :jump(target) { reach(outlooks, target, edit reached) }
    visited += 1
  }
}

fn reach(outlooks: [Outlook], at: Size, edit reached: StateSet) {
  proved require at < outlooks.size, reached.is_for(outlooks.size - 1)

  if outlooks[at].has_separator { reached.add(State { at }) }
}

// Each visit to a segment comes after a different spelling, and the same ending would make each of
// those a different base. So the limit on bases also limits the passes over the pattern.
fn count_visits(states: [State], limit: Size, edit visits_left: [Size]) fails TooManyBases {
  proved require every state in states { state.at < visits_left.size }
  proved require states.all_distinct(state => state.at)
  claim if fails {
    any state in states { (old visits_left)[state.at] == 0 }
  }

  claim every at, left in old visits_left {
    visits_left[at] >= left - Int(any state in states { state.at == at })
  }

  claim if succeeds { visits_left.sum() + states.size == (old visits_left).sum() }

  for state in states {
    if visits_left[state.at] == 0 { fail TooManyBases { limit } }
    visits_left[state.at] -= 1
  }
}

fn step_at(segments: [Segment], at: Size) -> Step? {
  if segments.get(at) is some(:literal(char)) { Step { char, next: at + 1 } } else { none }
}

fn lowest_char(steps: [Step]) -> Char {
  require not steps.is_empty()
  claim (any step in steps { step.char == result }) and every step in steps { result <= step.char }

  var lowest = steps[0].char
  for step in steps {
    if step.char < lowest { lowest = step.char }
  }

  lowest
}

// Fills `places` with where the steps that spell `char` lead, and returns the other steps.
fn take_steps(steps: [Step], char: Char, edit places: List<Size>) -> List<Step> {
  claim is_split(steps, char, result, places)
  claim result.size + places.size == steps.size

  var others = List<Step>()
  places.clear()
  for step in steps {
    if step.char == char { places.push(step.next) } else { others.push(step) }
  }

  others
}
