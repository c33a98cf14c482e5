// The places in a pattern that a match may have reached.

pub data State {
  // The index of the next segment to match, or the number of segments once all have matched.
  at: Size,

  // Two stars have just stood for no folders at all, so the separator that comes next in the
  // pattern isn't in the path. Braces may come between the two, as in {src/**,lib}/a.
  skips_separator: Bool = false,
}

fn State.slot(self) -> Int { 2 * @at + Int(@skips_separator) }

// A set that takes constant time to add to and to clear. `indexes` says where each state would be
// in `members`, and is only believed if the state is really there, so it never has to be reset.
pub type StateSet { pub readonly members: List<State>, indexes: List<Size> }
  claim every index, state in @members {
    state.slot() < @indexes.size and @indexes[state.slot()] == index
  }

// Whether the set has room for the states of a pattern with this many segments, and for no others.
pub spec fn StateSet.is_for(self, segment_count: Int) -> Bool {
  @indexes.size == 2 * (segment_count + 1)
}

pub proof fn StateSet.size_is_bounded(self, segment_count: Int) {
  require @is_for(segment_count)

  claim @members.size <= 2 * (segment_count + 1)

  pigeonhole_in_range(@members, state => state.slot(), 0, @indexes.size)
}

pub fn StateSet.new(segment_count: Size) -> StateSet {
  claim result.is_for(segment_count) and result.members.is_empty()

  StateSet { members: [], indexes: List.filled(2 * (segment_count + 1), Size(0)) }
}

pub fn StateSet.has_room_for(self, state: State) -> Bool { state.slot() < @indexes.size }

pub fn StateSet.has(self, state: State) -> Bool {
  require @has_room_for(state)
  claim result == @members.has(state)

  @members.get(@indexes[state.slot()]) == state
}

// A new state goes at the end of `members`.
pub fn StateSet.add(edit self, state: State) {
  require @has_room_for(state)
  claim @members == if (old @members).has(state) { old @members } else { old @members + [state] }

  if @has(state) { return }
  @indexes[state.slot()] = @members.size
  @members.push(state)
}

pub fn StateSet.clear(edit self) { @members.clear() }
