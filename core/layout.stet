// Which segments a pattern's tokens become, and why those mean just what expansion.stet says.
import ./expansion {
  Alternative, alternative_end, alternatives, group_end, has_partner, matches_from, own_base,
  stands_for, written_out,
}
import ./grammar { Token, max_size }
import ./meaning { bases_from, fits, starts_name, with_first }
import ./segments { Segment }

// How many segments the first `count` tokens become.
pub spec fn index_of(tokens: [Token], count: Int) -> Int {
  claim 0 <= result <= 2 * tokens.size and result <= 2 * max(count, 0)

  if not (0 < count <= tokens.size) { return 0 }
  index_of(tokens, count - 1) + match tokens[count - 1] {
    :open | :piece(_) => 1
    :comma => 2
    :close => 0
  }
}

// The segment is the fork at `index`, whose alternative is ended by the token at `end`.
pub spec fn is_fork(segment: Segment?, index: Int, tokens: [Token], end: Int) -> Bool {
  segment is some(:fork(target))
    and target == 1 + if tokens.get(end) == :comma { index_of(tokens, end) } else { index }
}

// The segment is a jump to the token at `end`.
pub spec fn is_jump(segment: Segment?, tokens: [Token], end: Int) -> Bool {
  segment is some(:jump(target)) and target == index_of(tokens, end)
}

// If case is ignored, a letter or a class becomes a class that matches the same characters when
// it's compared exactly. Any other segment stays as it's written.
pub spec fn reads_as(segment: Segment, written: Segment, ignore_case: Bool) -> Bool {
  has_letters = written is :class(_) or (written is :literal(char) and has_partner(char))
  if not (ignore_case and has_letters) { return segment == written }
  segment is :class(_) and every char: Char {
    stands_for(segment, char, ignore_case: false) == stands_for(written, char, ignore_case)
  }
}

// The token at `at` has become the right segments, in the right place.
pub spec fn has_token(segments: [Segment], tokens: [Token], at: Int, ignore_case: Bool) -> Bool {
  require 0 <= at < tokens.size

  index = index_of(tokens, at)
  end = alternative_end(tokens, at + 1, 0)
  match tokens[at] {
    :piece(written) => segments.get(index) is some(segment)
      and reads_as(segment, written, ignore_case)
      and written is not (:fork(_) | :jump(_))
    :open => is_fork(segments.get(index), index, tokens, end)
    :comma => is_jump(segments.get(index), tokens, group_end(tokens, at + 1, 0))
      and is_fork(segments.get(index + 1), index + 1, tokens, end)
    :close => true
  }
}

pub spec fn is_layout_of(segments: [Segment], tokens: [Token], ignore_case: Bool) -> Bool {
  opaque

  segments.size == index_of(tokens, tokens.size)
    and every at in 0..tokens.size { has_token(segments, tokens, at, ignore_case) }
}

pub spec fn can_lay_out(tokens: [Token]) -> Bool {
  tokens.size <= max_size and every token in tokens { token is not :piece(:fork(_) | :jump(_)) }
}

// The segments that the parser has to produce.
pub spec fn layout_of(tokens: [Token]) -> [Segment] {
  opaque

  require can_lay_out(tokens)
  claim is_layout_of(result, tokens, ignore_case: false)

  layout_up_to(tokens, tokens.size)
}

spec fn layout_up_to(tokens: [Token], count: Int) -> [Segment] {
  require can_lay_out(tokens), 0 <= count <= tokens.size
  claim result.size == index_of(tokens, count)
  claim every at in 0..count { has_token(result, tokens, at, ignore_case: false) }

  if count == 0 { return [] }
  end = alternative_end(tokens, count, 0)
  fork = Segment.fork(
    if tokens.get(end) == :comma { index_of(tokens, end) + 1 } else { index_of(tokens, count) }
  )
  layout_up_to(tokens, count - 1) + match tokens[count - 1] {
    :piece(segment) => [segment]
    :open => [fork]
    :comma => [Segment.jump(index_of(tokens, group_end(tokens, count, 0))), fork]
    :close => []
  }
}

pub proof fn lays_out_token(tokens: [Token], at: Int) {
  require can_lay_out(tokens), 0 <= at < tokens.size

  claim has_token(layout_of(tokens), tokens, at, ignore_case: false)
}

pub proof fn matches_as_written_out(
  segments: [Segment],
  tokens: [Token],
  path: [Char],
  ignore_case: Bool,
) {
  require is_layout_of(segments, tokens, ignore_case)

  about is_layout_of(segments, tokens, ignore_case), expansion.is_match(tokens, path, ignore_case)

  claim meaning.is_match(segments, path) == expansion.is_match(tokens, path, ignore_case)

  token_fits(segments, tokens, 0, false, path, 0, ignore_case)
}

// `skips` is as in meaning.fits.
spec fn any_fits(
  choices: [Alternative],
  skips: Bool,
  path: [Char],
  position: Int,
  ignore_case: Bool,
) -> Bool {
  opaque

  require 0 <= position <= path.size

  any alternative in choices {
    if skips {
      alternative.first() == :literal('/')
        and matches_from(alternative[1..], path, position, ignore_case)
    } else {
      matches_from(alternative, path, position, ignore_case)
    }
  }
}

proof fn token_fits(
  segments: [Segment],
  tokens: [Token],
  at: Int,
  skips: Bool,
  path: [Char],
  position: Int,
  ignore_case: Bool,
) {
  require is_layout_of(segments, tokens, ignore_case),
    0 <= at <= tokens.size,
    0 <= position <= path.size
  decreases (path.size - position, tokens.size - at, 0)

  claim fits(segments, index_of(tokens, at), skips, path, position)
    == any_fits(written_out(tokens, at), skips, path, position, ignore_case)

  if at == tokens.size { return }
  if tokens[at] is :piece(segment) {
    piece_fits(segment, written_out(tokens, at + 1), skips, path, position, ignore_case)
    token_fits(segments, tokens, at + 1, false, path, position, ignore_case)
    token_fits(segments, tokens, at + 1, true, path, position, ignore_case)
    if position < path.size {
      token_fits(segments, tokens, at, false, path, position + 1, ignore_case)
      token_fits(segments, tokens, at + 1, false, path, position + 1, ignore_case)
    }
  } else if tokens[at] is :open {
    fork_fits(segments, tokens, at + 1, skips, path, position, ignore_case)
  } else if tokens[at] is :comma {
    end = group_end(tokens, at + 1, 0)
    token_fits(segments, tokens, end, skips, path, position, ignore_case)
  } else {
    token_fits(segments, tokens, at + 1, skips, path, position, ignore_case)
  }
}

// The same, for the fork just before the alternative that starts at `at`.
proof fn fork_fits(
  segments: [Segment],
  tokens: [Token],
  at: Int,
  skips: Bool,
  path: [Char],
  position: Int,
  ignore_case: Bool,
) {
  require is_layout_of(segments, tokens, ignore_case),
    0 < at <= tokens.size,
    0 <= position <= path.size
  require tokens[at - 1] is :open | :comma
  decreases (path.size - position, tokens.size - at, 1)

  claim fits(segments, index_of(tokens, at) - 1, skips, path, position)
    == any_fits(alternatives(tokens, at), skips, path, position, ignore_case)

  token_fits(segments, tokens, at, skips, path, position, ignore_case)
  end = alternative_end(tokens, at, 0)
  if tokens.get(end) == :comma {
    fork_fits(segments, tokens, end + 1, skips, path, position, ignore_case)
  }
}

// Putting one segment before several patterns acts on all of them as it would on one.
proof fn piece_fits(
  segment: Segment,
  rests: [Alternative],
  skips: Bool,
  path: [Char],
  position: Int,
  ignore_case: Bool,
) {
  require 0 <= position <= path.size

  spec choices = rests.map(rest => [segment] + rest)
  spec is_star = segment is :star | :double_star
  claim any_fits(choices, skips, path, position, ignore_case)
    == if skips {
      segment == :literal('/') and any_fits(rests, false, path, position, ignore_case)
    } else {
      (position < path.size
          and stands_for(segment, path[position], ignore_case)
          and any_fits(
            if is_star { choices } else { rests },
            false,
            path,
            position + 1,
            ignore_case,
          ))
        or (is_star and any_fits(rests, false, path, position, ignore_case))
        or (segment is :double_star
          and starts_name(path, position)
          and any_fits(rests, true, path, position, ignore_case))
    }
}

pub proof fn bases_as_written_out(segments: [Segment], tokens: [Token], ignore_case: Bool) {
  require is_layout_of(segments, tokens, ignore_case)

  about is_layout_of(segments, tokens, ignore_case), expansion.own_bases(tokens, ignore_case)

  claim bases_from(segments, 0) == expansion.own_bases(tokens, ignore_case)

  token_bases(segments, tokens, 0, ignore_case)
}

proof fn token_bases(segments: [Segment], tokens: [Token], at: Int, ignore_case: Bool) {
  require is_layout_of(segments, tokens, ignore_case), 0 <= at <= tokens.size
  decreases (tokens.size - at, 0)

  claim bases_from(segments, index_of(tokens, at))
    == written_out(tokens, at).map(alternative => own_base(alternative, ignore_case))

  if at == tokens.size { return }
  if tokens[at] is :piece(segment) {
    token_bases(segments, tokens, at + 1, ignore_case)
    prove every rest in written_out(tokens, at + 1) {
      own_base([segment] + rest, ignore_case)
        == if segment is :literal(char) and not (ignore_case and has_partner(char)) {
          with_first(char, own_base(rest, ignore_case))
        } else {
          []
        }
    }
  } else if tokens[at] is :open {
    fork_bases(segments, tokens, at + 1, ignore_case)
  } else if tokens[at] is :comma {
    token_bases(segments, tokens, group_end(tokens, at + 1, 0), ignore_case)
  } else {
    token_bases(segments, tokens, at + 1, ignore_case)
  }
}

// The same, for the fork just before the alternative that starts at `at`.
proof fn fork_bases(segments: [Segment], tokens: [Token], at: Int, ignore_case: Bool) {
  require is_layout_of(segments, tokens, ignore_case),
    0 < at <= tokens.size,
    tokens[at - 1] is :open | :comma
  decreases (tokens.size - at, 1)

  claim bases_from(segments, index_of(tokens, at) - 1)
    == alternatives(tokens, at).map(alternative => own_base(alternative, ignore_case))

  token_bases(segments, tokens, at, ignore_case)
  end = alternative_end(tokens, at, 0)
  if tokens.get(end) == :comma { fork_bases(segments, tokens, end + 1, ignore_case) }
}
