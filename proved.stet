// Laws about several calls. This file is only here for its proofs.
import ./core/expansion
import ./core/grammar
import ./core/meaning
import ./core/mistake_lemmas { is_backward_range, is_open_brace, is_open_bracket, points_at_cause }
import ./core/parser
import ./core/selecting
import ./core/swapping { is_swap_of }
import ./core/text_lemmas
import ./core/walks
import ./wildpath { Pattern, Selection }

// From the text to the answer, braces match just what their alternatives would, written out.
pub fn match_text(pattern: Str, path: Str, ignore_case: Bool) -> Bool {
  claim if grammar.tokens_of(pattern.char_list()) returns tokens {
    succeeds and result == expansion.is_match(tokens, path.char_list(), ignore_case)
  }

  wildpath.parse(pattern, ignore_case).matches(path)
}

// From the text to the answer, the bases are those of the alternatives, written out, and the walks
// from them reach each alternative's base exactly once.
pub fn bases_of_text(pattern: Str, ignore_case: Bool) -> List<Text> {
  claim if grammar.tokens_of(pattern.char_list()) returns tokens {
    fails == (meaning.without_repeats(expansion.own_bases(tokens, ignore_case)).size > 1000)
  }

  claim if succeeds and grammar.tokens_of(pattern.char_list()) returns tokens {
    (every start in result {
      expansion.own_bases(tokens, ignore_case).has(start.char_list())
    })
      and every base: Text {
        if expansion.own_bases(tokens, ignore_case).has(base.char_list()) {
          walks.is_reached_once(result, base)
        }
      }
  }

  wildpath.parse(pattern, ignore_case).bases()
}

// An escaped name is always a valid pattern, which matches that name and no other. If case is
// ignored, it matches just the paths that are that name with any letters swapped.
pub fn match_escaped(name: Str, path: Str, ignore_case: Bool) -> Bool {
  claim succeeds
    and result
      == if ignore_case { is_swap_of(name.char_list(), path.char_list()) } else { path == name }

  proof text_lemmas.same_chars(path, name)
  proof swapping.name_matches_its_swaps(name.char_list(), path.char_list(), ignore_case)
  wildpath.parse(wildpath.escape(name), ignore_case).matches(path)
}

// Without two stars side by side, nothing in a pattern can stand for a separator but a separator.
// So a path that matches is never deeper than the pattern is written.
pub fn match_without_two_stars(pattern: Str, path: Str, ignore_case: Bool) -> Bool {
  claim if succeeds and result and not parser.has_two_stars(pattern.char_list()) {
    path.char_list().count_of('/') <= pattern.char_list().count_of('/')
  }

  wildpath.parse(pattern, ignore_case).matches(path)
}

// A final slash makes no difference to whether a folder is skipped.
pub proof fn final_slash_is_ignored(pattern: Pattern, folder: Str, with_slash: Str) {
  require folder != "", not folder.ends_with("/"), with_slash.bytes == folder.bytes + ['/']

  claim pattern.can_skip(folder) == pattern.can_skip(with_slash)
}

// A walker always gets into the folder that it starts from.
pub proof fn top_is_never_skipped(pattern: Pattern) {
  claim not pattern.can_skip("") and not pattern.can_skip(".") and not pattern.can_skip("./")
}

// A bracket or a brace that nothing could close is always refused, whatever else is in the pattern.
pub proof fn open_bracket_is_refused(pattern: Str, at: Size, ignore_case: Bool) {
  require is_open_bracket(pattern.char_list(), at) or is_open_brace(pattern.char_list(), at)

  claim wildpath.parse(pattern, ignore_case) fails _

  mistake_lemmas.open_brackets_fail(pattern.char_list(), 0, 0, 0, at)
}

// A bracket that's still open at the end of its name is refused, whatever later names hold.
pub proof fn forgotten_bracket_is_refused(
  pattern: Str,
  open: Size,
  slash: Size,
  ignore_case: Bool,
) {
  require mistake_lemmas.is_open_at_slash(pattern.char_list(), open, slash)

  claim wildpath.parse(pattern, ignore_case) fails _

  mistake_lemmas.open_names_fail(pattern.char_list(), 0, 0, 0, open, slash)
}

// A first class that begins with a backward range is blamed for it, whatever mistakes come later.
pub proof fn backward_range_is_named(pattern: Str, at: Size, ignore_case: Bool) {
  require is_backward_range(pattern.char_list(), at)

  claim wildpath.parse(pattern, ignore_case) fails mistake
    and mistake.problem == :backward_range
    and mistake.position == at

  mistake_lemmas.backward_ranges_fail(pattern.char_list(), 0, 0, 0, at)
}

// Nothing is refused without a cause at the position that's reported.
pub proof fn refusal_has_a_cause(pattern: Str, ignore_case: Bool) {
  claim if wildpath.parse(pattern, ignore_case) fails mistake {
    points_at_cause(pattern.char_list(), mistake)
  }

  mistake_lemmas.mistakes_point_at_cause(pattern.char_list(), 0, 0, 0)
}

// From the entries' text to the answer, the last entry that applies decides.
pub fn decide_by_text(entries: [Text], path: Str, ignore_case: Bool) -> (Bool, Int?) {
  claim succeeds == every number, entry in entries { selecting.is_valid(number, entry.char_list()) }
  claim if succeeds {
    result.0 == selecting.is_selected(entries, path.char_list(), ignore_case)
  }

  claim if succeeds {
    if result.1 is some(number) {
      selecting.decides(entries, number, path.char_list(), ignore_case)
    } else {
      every entry in entries {
        not selecting.applies(entry.char_list(), path.char_list(), ignore_case)
      }
    }
  }

  selection = wildpath.parse_selection(entries, ignore_case)
  (selection.selects(path), selection.deciding_entry(path))
}

// Wherever it's added, an exclusion never selects more, and an inclusion never selects less. This
// returns whether the path is selected without the extra entry, and with it.
pub fn add_entry(
  entries: [Text],
  at: Size,
  extra: Text,
  longer: [Text],
  path: Str,
  ignore_case: Bool,
) -> (Bool, Bool) {
  require at <= entries.size, longer == entries[..at] + [extra] + entries[at..]
  claim if succeeds and result.0 != result.1 { result.1 == (extra.char_list().first() != '!') }

  (decide_by_text(entries, path, ignore_case).0, decide_by_text(longer, path, ignore_case).0)
}

// An escaped name, as the only entry, selects just what it matches.
pub fn select_escaped(name: Str, path: Str, ignore_case: Bool) -> Bool {
  claim succeeds
    and result
      == if ignore_case { is_swap_of(name.char_list(), path.char_list()) } else { path == name }

  entry = wildpath.escape(name)
  is_match = match_text(entry, path, ignore_case)
  is_name = match_escaped(name, path, ignore_case)
  prove is_match == is_name
  decide_by_text([entry], path, ignore_case).0
}

// A final slash makes no difference to whether a selection skips a folder.
pub proof fn selection_ignores_final_slash(selection: Selection, folder: Str, with_slash: Str) {
  require folder != "", not folder.ends_with("/"), with_slash.bytes == folder.bytes + ['/']

  claim selection.can_skip(folder) == selection.can_skip(with_slash)
}

// When case is ignored, swapping letters of a path for their partners never changes whether it
// matches.
pub fn match_swapped(pattern: Str, path: Str, swapped: Str) -> (Bool, Bool) {
  proved require is_swap_of(path.char_list(), swapped.char_list())
  claim if succeeds { result.0 == result.1 }

  proof if grammar.tokens_of(pattern.char_list()) returns tokens {
    swapping.same_match(tokens, path.char_list(), swapped.char_list())
  }

  (match_text(pattern, path, ignore_case: true), match_text(pattern, swapped, ignore_case: true))
}

// Nor does it change whether the path is selected, or which entry decides.
pub fn decide_swapped(entries: [Text], path: Str, swapped: Str) -> ((Bool, Int?), (Bool, Int?)) {
  proved require is_swap_of(path.char_list(), swapped.char_list())
  claim if succeeds { result.0 == result.1 }

  prove every entry in entries {
    selecting.applies(entry.char_list(), path.char_list(), true)
      == selecting.applies(entry.char_list(), swapped.char_list(), true)
  } by {
    swapping.same_entry_applies(entry.char_list(), path.char_list(), swapped.char_list())
  }

  (decide_by_text(entries, path, true), decide_by_text(entries, swapped, true))
}
