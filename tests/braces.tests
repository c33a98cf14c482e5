// Tests braces on examples, and against their alternatives written out as text.
import wildpath
import ./helpers { is_match }
import ./pattern_trees { Spelled, expanded, written }

test is_match {
  `*.{png,svg}`, "a.png"     => true
  `*.{png,svg}`, "a.svg"     => true
  `*.{png,svg}`, "a."        => false
  `*.{png,svg}`, "a.pngsvg"  => false
  `a{,.bak}`, "a"            => true
  `{a,b{c,d},e}f`, "bdf"     => true
  `{a,b{c,d},e}f`, "bf"      => false
  `{src/*,lib}/a`, "src/x/a" => true
  `{a}{}`, "a"               => true
  `{a\,b,c}`, "a,b"          => true
  `{[,}],c}`, "}"            => true
  `a,b}`, "a,b}"             => true
  `*{*,a}`, "x/y"            => false
  `{1..3}`, "2"              => false
  `{1..3}`, "1..3"           => true
}

test "braces with 2^200 combinations aren't expanded" {
  pattern = wildpath.parse(`{a,*}`.repeat(200) + "b")
  expect pattern.matches("a".repeat(200) + "b")
  expect not pattern.matches("a".repeat(200))
}

test "braces can be nested to any depth" {
  depth = 100_000
  pattern = wildpath.parse(`{a,`.repeat(depth) + "b" + "}".repeat(depth))
  expect pattern.matches("a") and pattern.matches("b") and not pattern.matches("c")
}

test "millions of empty combinations match only the empty path" {
  pattern = wildpath.parse(`{,,,}`.repeat(11))
  expect pattern.matches("")
  expect not pattern.matches("{each(alphabet)}")
}

test "a comma or a closing brace is an ordinary character once the braces have closed" {
  pattern = wildpath.parse(`,}{a,{é}},}`)
  expect pattern.matches(",}a,}") and pattern.matches(",}é,}")
  expect not pattern.matches(each(",}a", ",}", ",}a}", "a"))
}

// The model below has the tokens that could be taken for part of the braces around them.
// model.tests has the stars and slashes.

const alphabet = `a/,{}\*é𝄞`.char_list()

// `members` holds the characters of the alphabet that the token matches.
table Token      | text: Str      | members: Str {
  a              | `a`            | `a`
  slash          | `/`            | `/`
  two_bytes      | `é`            | `é`
  four_bytes     | `𝄞`            | `𝄞`
  escaped_comma  | `\,`           | `,`
  escaped_open   | `\{`           | `{`
  escaped_close  | `\}`           | `}`
  escaped_escape | `\\`           | `\`
  escaped_star   | `\*`           | `*`
  escaped_wide   | `\é`           | `é`
  comma_class    | `[,]`          | `,`
  open_class     | `[{é]`         | `{é`
  close_class    | `[]}]`         | `}`
  braces_class   | `[{a,}]`       | `{a,}`
  escaped_class  | `[\],\\]`      | `,\`
  negated_class  | `[!,}𝄞]`       | `a{\*é`
  wide_range     | `[}-𝄞]`        | `}é𝄞`
  named_class    | `[[:alpha:],]` | `a,`
  any_char       | `?`            | `a,{}\*é𝄞`
}

Token is Spelled {
  fn spelling(self) -> Str { @text }
}

type Piece = pattern_trees.Piece<Token>

fn model_matches(tokens: [Token], path: [Char]) -> Bool {
  if tokens.size != path.size { return false }
  for at, token in tokens {
    if not token.members.char_list().has(path[at]) { return false }
  }

  true
}

// A path that matches, and all that differ from it by one character that's changed, added or left
// out.
fn paths_near(tokens: [Token]) -> List<List<Char>> {
  sample = tokens.map(token => token.members.char_list()[0])
  var paths = List<List<Char>>()
  for at in 0..=sample.size {
    for char in alphabet { paths.push(sample[..at] + [char] + sample[at..]) }
    if at == sample.size { break }
    for char in alphabet { paths.push(sample[..at] + [char] + sample[at + 1..]) }
    paths.push(sample[..at] + sample[at + 1..])
  }

  paths + [sample]
}

fn check(pieces: [Piece]) {
  pattern = wildpath.parse(written(pieces))
  expansions = expanded(pieces)
  plain = expansions.map(tokens => wildpath.parse(tokens.map(token => token.text).join("")))
  for chars in expansions.flat_map(tokens => paths_near(tokens)) {
    path = Text.from_chars(chars)
    is_match = expansions.any(tokens => model_matches(tokens, chars))
    expect (path, pattern.matches(path)) == (path, is_match)
    expect (path, plain.any(alternative => alternative.matches(path))) == (path, is_match)
  }
}

test "any two tokens keep their meaning before, inside and after braces" {
  first = Piece.token(each(Token.all))
  second = Piece.token(each(Token.all))
  check([first, :braces([second], [[]])])
  check([:braces([first], [[second]])])
  check([:braces([], [[first]]), second])
  check([:braces([:braces([first], [[second]]), first], [[second], []])])
}

fn combinations(pieces: [Piece]) -> Int {
  var count = 1
  for piece in pieces {
    :braces(first, others) = piece else continue
    count *= combinations(first) + others.sum(other => combinations(other))
  }

  count
}

// `check` tries each combination on the paths of every other, so there can't be many.
type Pieces = List<Piece> where written(it).size <= 60 and combinations(it) <= 48

test "generated braces match what their alternatives do" (pieces: Pieces) { check(pieces) }
