// Laws about several calls. This file is only here for its proofs.
import ./core/expansion
import ./core/grammar
import ./core/meaning
import ./core/mistake_lemmas { is_backward_range, is_open_brace, is_open_bracket, points_at_cause }
import ./core/parser
import ./core/text_lemmas
import ./core/walks
import ./wildpath { Pattern }

// From the text to the answer, braces match just what their alternatives would, written out.
pub fn match_text(pattern: Str, path: Str) -> Bool {
  claim if grammar.tokens_of(pattern.char_list()) returns tokens {
    succeeds and result == expansion.is_match(tokens, path.char_list())
  }

  wildpath.parse(pattern).matches(path)
}

// From the text to the answer, the bases are those of the alternatives, written out, and the walks
// from them reach each alternative's base exactly once.
pub fn bases_of_text(pattern: Str) -> List<Text> {
  claim if grammar.tokens_of(pattern.char_list()) returns tokens {
    fails == (meaning.without_repeats(expansion.own_bases(tokens)).size > 1000)
  }

  claim if succeeds and grammar.tokens_of(pattern.char_list()) returns tokens {
    (every start in result { expansion.own_bases(tokens).has(start.char_list()) })
      and every base: Text {
        if expansion.own_bases(tokens).has(base.char_list()) { walks.is_reached_once(result, base) }
      }
  }

  wildpath.parse(pattern).bases()
}

// An escaped name is always a valid pattern, which matches that name and no other.
pub fn match_escaped(name: Str, path: Str) -> Bool {
  claim succeeds and result == (path == name)

  proof meaning.literals_match_only_themselves(name.char_list(), path.char_list(), 0)
  proof text_lemmas.same_chars(path, name)
  wildpath.parse(wildpath.escape(name)).matches(path)
}

// Without two stars side by side, nothing in a pattern can stand for a separator but a separator.
// So a path that matches is never deeper than the pattern is written.
pub fn match_without_two_stars(pattern: Str, path: Str) -> Bool {
  claim if succeeds and result and not parser.has_two_stars(pattern.char_list()) {
    path.char_list().count_of('/') <= pattern.char_list().count_of('/')
  }

  wildpath.parse(pattern).matches(path)
}

// A final slash makes no difference to whether a folder is skipped.
pub proof fn final_slash_is_ignored(pattern: Pattern, folder: Str, with_slash: Str) {
  require folder != "", not folder.ends_with("/"), with_slash.bytes == folder.bytes + ['/']

  claim pattern.can_skip(folder) == pattern.can_skip(with_slash)
}

// A walker always gets into the folder that it starts from.
pub proof fn top_is_never_skipped(pattern: Pattern) {
  claim not pattern.can_skip("") and not pattern.can_skip(".") and not pattern.can_skip("./")
}

// A bracket or a brace that nothing could close is always refused, whatever else is in the pattern.
pub proof fn open_bracket_is_refused(pattern: Str, at: Size) {
  require is_open_bracket(pattern.char_list(), at) or is_open_brace(pattern.char_list(), at)

  claim wildpath.parse(pattern) fails _

  mistake_lemmas.open_brackets_fail(pattern.char_list(), 0, 0, 0, at)
}

// A bracket that's still open at the end of its name is refused, whatever later names hold.
pub proof fn forgotten_bracket_is_refused(pattern: Str, open: Size, slash: Size) {
  require mistake_lemmas.is_open_at_slash(pattern.char_list(), open, slash)

  claim wildpath.parse(pattern) fails _

  mistake_lemmas.open_names_fail(pattern.char_list(), 0, 0, 0, open, slash)
}

// A first class that begins with a backward range is blamed for it, whatever mistakes come later.
pub proof fn backward_range_is_named(pattern: Str, at: Size) {
  require is_backward_range(pattern.char_list(), at)

  claim wildpath.parse(pattern) fails mistake
    and mistake.problem == :backward_range
    and mistake.position == at

  mistake_lemmas.backward_ranges_fail(pattern.char_list(), 0, 0, 0, at)
}

// Nothing is refused without a cause at the position that's reported.
pub proof fn refusal_has_a_cause(pattern: Str) {
  claim if wildpath.parse(pattern) fails mistake { points_at_cause(pattern.char_list(), mistake) }

  mistake_lemmas.mistakes_point_at_cause(pattern.char_list(), 0, 0, 0)
}
