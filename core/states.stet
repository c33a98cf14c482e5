// The places in a pattern that a match may have reached.

// `at` is the index of the next segment to match, or the number of segments if all have matched.
pub data State { at: Size }

// A set that takes constant time to add to and to clear. `indexes` says where each state would be
// in `members`, and is only believed if the state is really there, so it never has to be reset.
pub type StateSet { pub readonly members: List<State>, indexes: List<Size> }

pub fn StateSet.new(segment_count: Size) -> StateSet {
  StateSet { members: [], indexes: List.filled(segment_count + 1, Size(0)) }
}

pub fn StateSet.has(self, state: State) -> Bool { @members.get(@indexes[state.at]) == state }

// A new state goes at the end of `members`.
pub fn StateSet.add(edit self, state: State) {
  if @has(state) { return }
  @indexes[state.at] = @members.size
  @members.push(state)
}

pub fn StateSet.clear(edit self) { @members.clear() }
