// Compares the package with a plain model, which expands every brace and then backtracks.
import glob
import wildpath
import ./pattern_trees { Spelled, expanded, written }

// `samples` holds two characters that the token matches, which differ unless it's a literal.
table Token   | text: Str | samples: Str {
  a           | "a"       | "aa"
  b           | "b"       | "bb"
  slash       | "/"       | "//"
  any_char    | "?"       | "xy"
  a_to_b      | "[a-b]"   | "ab"
  not_a       | "[!a]"    | "xy"
  star        | "*"       | "xy"
  double_star | "**"      | "xy"
}

Token is Spelled {
  fn spelling(self) -> Str { @text }
}

type Piece = pattern_trees.Piece<Token>
type Tokens = List<Token>

// Whether the tokens match all of the path from `at` on.
fn model_matches(tokens: [Token], path: Str, ignore_case: Bool, at: Size = 0) -> Bool {
  [token, ..] = tokens else return at == path.size
  rest = tokens[1..]
  if token is :star | :double_star {
    starts_name = at == 0 or path[at - 1] == '/'
    is_folders = token is :double_star and starts_name and rest.first() == :slash
    if is_folders and model_matches(rest[1..], path, ignore_case, at) { return true }
    for end in at..=path.size {
      if token is :star and path[at..end].has('/') { break }
      if model_matches(rest, path, ignore_case, end) { return true }
    }

    return false
  }

  // The tokens' letters are in lower case.
  spelled = path.get(at) else return false
  byte = if ignore_case { spelled.lower_ascii() } else { spelled }
  fits = match token {
    :any_char => byte != '/'
    :a_to_b => byte is 'a' | 'b'
    :not_a => byte is not ('a' | '/')
    else => byte == token.text[0]
  }

  fits and model_matches(rest, path, ignore_case, at + 1)
}

fn sample(tokens: [Token], which: Size) -> Text {
  tokens.map(token => token.samples[which..which + 1]).join("")
}

// Every text of a, b and / that's at most this long.
fn all_paths(max_size: Size) -> List<Text> {
  if max_size == 0 { return [""] }
  var paths: List<Text> = [""]
  for path in all_paths(max_size - 1) { paths.append(["a{path}", "b{path}", "/{path}"]) }
  paths
}

const short_paths = all_paths(4)
const folders = all_paths(2).map(path => "{path}/")

fn check_against_model(pieces: [Piece]) {
  pattern = wildpath.parse(written(pieces))
  expansions = expanded(pieces)
  samples = expansions.flat_map(tokens => [sample(tokens, 0), sample(tokens, 1)])
  for path in samples { expect pattern.matches(path) }

  base = pattern.base()
  for path in short_paths {
    is_match = expansions.any(tokens => model_matches(tokens, path, ignore_case: false))
    expect pattern.matches(path) == is_match
    if is_match {
      expect path.starts_with(base)
      expect folders.all(folder => not (path.starts_with(folder) and pattern.can_skip(folder)))
    }
  }

  // The base is as deep as it can be.
  var common: Str = samples[0]
  for path in samples { common = common.common_prefix(path) }
  expect base == common[..(common.find_last('/') else -1) + 1]

  // A folder is only entered if there's a way to finish its path that matches.
  for folder in folders {
    expect pattern.can_skip(folder) != expansions.any(tokens => can_finish(tokens, folder))
  }

  check_ignoring_case(written(pieces), expansions)
  check_ignoring_case(written(pieces).upper_ascii(), expansions)
}

fn in_three_cases(paths: [Text]) -> List<Text> {
  Set.of(paths.flat_map(path => [path, path.upper_ascii(), path.replace("ab", "aB")])).keys()
}

const mixed_paths = in_three_cases(short_paths)
const mixed_folders = in_three_cases(folders)

fn check_ignoring_case(text: Str, expansions: [Tokens]) {
  pattern = wildpath.parse(text, ignore_case: true)
  (base, bases) = (pattern.base(), pattern.bases())
  for path in mixed_paths {
    is_match = expansions.any(tokens => model_matches(tokens, path, ignore_case: true))
    expect pattern.matches(path) == is_match
    if is_match {
      expect path.starts_with(base) and bases.any(start => path.starts_with(start))
    }
  }

  for folder in mixed_folders {
    expect pattern.can_skip(folder)
      != expansions.any(tokens => can_finish(tokens, folder, ignore_case: true))
  }
}

fn can_finish(tokens: [Token], start: Str, ignore_case: Bool = false) -> Bool {
  for used in 0..=tokens.size {
    if model_matches(tokens, start + sample(tokens[used..], 0), ignore_case) { return true }
  }

  false
}

test "every pattern of three tokens agrees with the model" {
  pieces = [Piece.token(each(Token.all)), :token(each(Token.all)), :token(each(Token.all))]
  check_against_model(pieces)
}

test "two stars agree with the model wherever braces cut them off from their slashes" {
  tokens = [Token.a, :slash, :double_star]
  var pieces = List<Piece>()
  for _ in 0..4 { pieces.push(:token(each(tokens))) }
  from = each(0..4)
  to = each(from + 1..5)
  check_against_model(pieces[..from] + [Piece.braces(pieces[from..to], [[]])] + pieces[to..])
}

// The model takes exponential time, so it gets short patterns.
type Pieces = List<Piece> where written(it).size <= 40

test "generated patterns agree with the model" (pieces: Pieces) { check_against_model(pieces) }

// The glob library was written by others. It reads two stars in the same way where they're a whole
// name that has a slash after it.
test "patterns without braces agree with the glob library" {
  names = ["a", "*", "?b", "*[!a]", "[a-b]*", "**"]
  text = "{each(names)}/{each(names)}/{each(names[..5])}"
  pattern = wildpath.parse(text)
  for path in all_paths(6) {
    expect pattern.matches(path) == glob.fnmatch(text, path, glob.Options { is_path: true })
  }
}
