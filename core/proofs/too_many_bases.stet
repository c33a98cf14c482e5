// Why the search fails just if there are too many bases.
part of own_bases

proof fn found_are_counted(segments: [Segment], found: Set<Text>) {
  require are_bases(segments, found)

  claim found.size <= count_bases(segments)
  claim if every base in bases_from(segments, 0) { is_found(found, base) } {
    count_bases(segments) <= found.size
  }

  set_is_counted(bases_from(segments, 0), found)
}

pub proof fn set_is_counted(all: [List<Char>], found: Set<Text>) {
  require every text in found { all.has(text.char_list()) }

  claim found.size <= without_repeats(all).size
  claim if every base in all { is_found(found, base) } { without_repeats(all).size <= found.size }

  bases = without_repeats(all)
  texts = found.keys()
  prove every j in 0..texts.size {
    every i in 0..j { texts[i].char_list() != texts[j].char_list() }
  } by {
    text_lemmas.same_chars(texts[i], texts[j])
  }

  pigeonhole(texts, text => text.char_list(), bases)
  if every base in all { is_found(found, base) } {
    pigeonhole(bases, base => base, texts.map(text => text.char_list()))
  }
}

// The search goes in code point order, so it never spells the same thing twice.
spec fn is_before(first: [Char], second: [Char]) -> Bool {
  opaque

  decreases first.size
  claim if result { first != second }

  not second.is_empty()
    and (first.is_empty()
      or first[0] < second[0]
      or (first[0] == second[0] and is_before(first[1..], second[1..])))
}

spec fn are_before(tried: [List<Char>], spelled: [Char]) -> Bool {
  opaque

  tried.all_distinct(text => text) and every text in tried { is_before(text, spelled) }
}

// Adding `char` to `kept` either goes on from `latest`, or branches off it with a higher character.
spec fn is_next(latest: [Char], kept: [Char], char: Char) -> Bool {
  kept.is_prefix_of(latest) and (kept.size == latest.size or latest[kept.size] < char)
}

proof fn next_is_later(tried: [List<Char>], latest: List<Char>, kept: [Char], char: Char) {
  require are_before(tried, latest), is_next(latest, kept, char)

  claim are_before(tried + [latest], kept + [char])
}

spec fn count_spellings(segments: [Segment], tried: [List<Char>], at: Int) -> Int {
  opaque

  tried.count(text => leads_to(segments, text, at))
}

// The same ending makes each spelling that leads to a segment a different base.
proof fn spellings_are_counted(segments: [Segment], tried: [List<Char>], at: Int) {
  require tried.all_distinct(text => text), has_separator(segments, at)

  claim count_spellings(segments, tried, at) <= count_bases(segments)

  ending = bases_from(segments, at).first_where(rest => not rest.is_empty()) else return
  spellings = tried.filter(text => leads_to(segments, text, at))
  pigeonhole(spellings, text => text + ending, without_repeats(bases_from(segments, 0)))
}

proof fn visits_are_counted(
  segments: [Segment],
  tried: [List<Char>],
  spelled: List<Char>,
  places: [Size],
  states: [State],
) {
  require are_before(tried, spelled),
    are_places(segments, spelled, places),
    come_from(segments, places, states)

  claim every state in states {
    count_spellings(segments, tried, state.at) < count_bases(segments)
  }

  claim every at in 0..=segments.size {
    count_spellings(segments, tried + [spelled], at)
      >= count_spellings(segments, tried, at) + Int(any state in states { state.at == at })
  }

  leads_to_states(segments, spelled, places, states)
  prove every state in states {
    count_spellings(segments, tried + [spelled], state.at) <= count_bases(segments)
  } by {
    spellings_are_counted(segments, tried + [spelled], state.at)
  }
}
