// Matches paths against patterns such as `src/**/*.{png,svg}`, and tells a directory walker where
// to start and which folders to skip. README.md describes the patterns.
//
//     pictures = wildpath.parse(`src/**/*.{png,svg}`)
//     pictures.matches("src/ui/logo.svg")  // true
//     pictures.bases()                     // ["src/"]
//     pictures.can_skip("docs")            // true
//
// To combine patterns that include files with ones that exclude them, see selection.stet.

pub module

part selection, core/proofs/bases, core/proofs/selection

// Patterns and paths come from outside, so none of them may crash the caller.
must not panic

import ./core/characters
import ./core/errors
import ./core/grammar
import ./core/layout
import ./core/letter_case
import ./core/matcher
import ./core/meaning
import ./core/mistake_lemmas
import ./core/own_bases
import ./core/parser
import ./core/path_index { PathIndex }
import ./core/segments { Segment, leads_forward, separator, starts_with_literals }
import ./core/selecting
import ./core/spelling
import ./core/text_lemmas
import ./core/walks

pub type ParseError = errors.ParseError
pub type Problem = errors.Problem
pub type EntryError = errors.EntryError
pub type EntryProblem = errors.EntryProblem
pub type TooManyBases = errors.TooManyBases

const max_bases = 1000

// A parsed pattern, which can be used on any number of paths.
pub type Pattern { segments: List<Segment> }
  claim leads_forward(@segments)

// Fails at the first mistake that it finds in the pattern. With `ignore_case`, each of the letters
// A to Z counts as the same as its partner in a to z. No other character has a partner. That also
// changes where a search should start, as `Pattern.bases` says.
pub fn parse(text: Str, ignore_case: Bool = false) -> Pattern fails ParseError {
  claim terminates
  claim if succeeds { result.segments.size <= 2 * text.size }
  claim if grammar.tokens_of(text.char_list()) fails mistake { fails mistake } else { succeeds }
  claim if succeeds {
    layout.is_layout_of(result.segments, grammar.tokens_of(text.char_list()), ignore_case)
  }

  pattern_of(parser.parse(text.char_list()), ignore_case)
}

fn pattern_of(take segments: List<Segment>, ignore_case: Bool) -> Pattern {
  proved require leads_forward(segments)

  Pattern { segments: if ignore_case { letter_case.ignore(segments) } else { segments } }
}

// Returns whether the whole path matches. It's compared as it's spelled, with `/` between names,
// and case matters unless the pattern was parsed to ignore it.
pub fn Pattern.matches(self, path: Str) -> Bool {
  claim terminates
  claim result == meaning.is_match(@segments, path.char_list())
  claim if result and not @segments.has(:double_star) {
    path.char_list().count_of('/') <= @segments.count_of(:literal('/'))
  } by {
    meaning.separators_come_from_literals(@segments, 0, path.char_list(), 0)
  }

  matcher.matches(@segments, path.char_list())
}

// Returns true if nothing below the folder can match, so that a walker needn't enter it. The folder
// itself may still match. Spell it as your paths begin, with or without a final slash.
pub fn Pattern.can_skip(self, folder: Str) -> Bool {
  claim terminates
  claim every path: Text {
    if result and is_below(path, folder) { not @matches(path) }
  }

  // A folder is skipped just if no path below it matches, unless it's the top.
  claim result
    == (not is_top(folder) and not meaning.has_match_after(@segments, with_slash(folder)))

  prefix = prefix_below(folder) else return false
  matcher.rules_out(@segments, prefix)
}

// Returns what every path below the folder begins with, or none for the top.
fn prefix_below(folder: Str) -> List<Char>? {
  // Walkers use all of these for the top, and may leave them out of the paths below it.
  if folder == "" or folder == "." or folder == "./" { return none }

  prefix = if folder.ends_with("/") { "{folder}" } else { "{folder}/" }
  prefix.char_list()
}

// Returns the bases of the pattern's alternatives in code point order, less those that a walk from
// another reaches. Each is empty or ends with a slash. It fails if there are more than 1,000 before
// any is left out.
//
// If case matters, start a search from each. If it's ignored, they stop before a letter, and a walk
// from them can miss files, so start from the bases as they're written, as demo/main.stet does.
pub fn Pattern.bases(self) -> List<Text> fails TooManyBases {
  claim terminates
  claim fails == (meaning.count_bases(@segments) > 1000)
  claim every path: Text {
    if succeeds and @matches(path) {
      any start in result { path.starts_with(start) }
    }
  } by {
    meaning.match_has_a_base(@segments, 0, path.char_list(), 0)
  }

  // Each is an alternative's own base, and each alternative's base is reached by exactly one walk.
  spec own = meaning.bases_from(@segments, 0)
  claim if succeeds {
    every start in result { own.has(start.char_list()) }
  }

  claim every base: Text {
    if succeeds and own.has(base.char_list()) { walks.is_reached_once(result, base) }
  }

  claim if succeeds {
    every at in 1..result.size { result[at - 1] < result[at] }
  }

  found = own_bases.find(@segments, max_bases)
  proof bases_as_texts(own, found)
  walks.choose_starts(found)
}

// Returns one folder that every match begins with. It ends with a slash, so that adding a name to
// it makes a path, or it's empty if the pattern has no fixed folder. A walk from it can miss files,
// as for `{./src,docs}/*`, so a walker should use `bases`.
pub fn Pattern.base(self) -> Text {
  claim terminates
  claim every path: Text {
    if @matches(path) { path.starts_with(result) }
  }

  // It's never a part of a name, and it has each folder that the pattern begins by spelling out.
  claim result == "" or result.char_list().last() == '/'
  claim every at in 0..@segments.size {
    if @segments[at] == :literal('/') and starts_with_literals(@segments, at + 1) {
      at < result.char_list().size
    }
  }

  prefix = matcher.fixed_prefix(@segments)
  end = prefix.find_last_where(char => char == separator) else return ""
  folder = Text.from_chars(prefix[..end + 1])
  prove every path: Text {
    if @matches(path) { path.starts_with(folder) }
  } by {
    text_lemmas.same_prefix(path, folder)
  }

  folder
}

// Returns a pattern that matches only this name or path. It can also be a part of a larger pattern,
// even as an alternative in braces, but not inside a class. An empty name adds nothing, so write
// `*{NAME}*`, with its braces, to keep the stars on either side from becoming `**`.
pub fn escape(name: Str) -> Text {
  claim terminates
  claim characters.only_literals(result.char_list())
    == name.char_list().map(char => Segment.literal(char))
  claim not selecting.is_exclusion(result.char_list())

  Text.from_chars(characters.escape(name.char_list()))
}

// Whether a path is spelled as the folder, a slash, and anything else.
pub spec fn is_below(path: Str, folder: Str) -> Bool {
  path.bytes.starts_with(if folder.ends_with("/") { folder.bytes } else { folder.bytes + ['/'] })
}

spec fn is_top(folder: Str) -> Bool { folder is "" | "." | "./" }

spec fn with_slash(folder: Str) -> List<Char> {
  folder.char_list() + if folder.ends_with("/") { [] } else { ['/'] }
}
