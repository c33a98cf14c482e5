// Tests a pattern's `base` and `bases` on examples, and `bases` against a model that writes out
// every brace.
import wildpath { TooManyBases }
import ./helpers { thousand }
import ./pattern_trees { Spelled, expanded, written }

fn base_of(pattern: Str) -> Text { wildpath.parse(pattern).base() }

test base_of {
  `src/**/*.{png,svg}` => "src/"
  "src/ui/icon*.png"   => "src/ui/"
  "src/main.c"         => "src/"
  "src/"               => "src/"
  "src/?/a"            => "src/"
  "src/[ab]/a"         => "src/"
  "src*/a"             => ""
  "main.c"             => ""
  ""                   => ""
  "/*"                 => "/"
  "../é/*"             => "../é/"
  `\[id\]/*`           => "[id]/"
  `{src,lib}/*`        => ""
  `{src/a/*,src/b/*}`  => "src/"
  `{/etc/*,/var/*}`    => "/"
  `{/etc,./src}/*`     => ""
  `a{,/b/*}`           => ""
  "[a]/b"              => ""
  `{a/[\/],b/c}`       => ""
}

test "alternatives that differ only in length still share a base" {
  expect base_of(`{,a/}a/*`) == "a/"
  expect base_of(`{,a/}`.repeat(20) + "a/".repeat(20) + "*") == "a/".repeat(20)
}

test "with very many of those, the base stops early, but not in its first 64 characters" {
  deepest = "a/".repeat(1000)
  base = base_of(`{,a/}`.repeat(1000) + deepest + "*")
  expect deepest.starts_with(base) and base.ends_with("/")
  expect 64 <= base.size < deepest.size
}

fn bases_of(pattern: Str, ignore_case: Bool = false) -> List<Text> {
  wildpath.parse(pattern, ignore_case).bases()
}

// An alternative's own base.
test bases_of {
  `{src,lib}/**/*.{c,h}`  => ["lib/", "src/"]
  "*.c"                   => [""]
  ""                      => [""]
  "a/[b]/c/*"             => ["a/"]
  `pages/\[id\]/x.ts`     => ["pages/[id]/"]
  `a\/b?/c`               => ["a/"]
  `{a/[\/],b/c}`          => ["a/", "b/"]
  "\{𝄞,\u{ffff},é,a,Z}/*" => ["Z/", "a/", "é/", "\u{ffff}/", "𝄞/"]
}

// A base is left out if a walk from another reaches it.
test bases_of {
  `{src/ui,src2,src,src}/*`       => ["src/", "src2/"]
  `{*.md,docs/*,/etc/*,../lib/*}` => ["", "../lib/", "/etc/"]
  `a/{,../b/,/,.git/}*`           => ["a/", "a/../b/", "a//"]
  `{/,/etc/,./,./a/,./.../}*`     => ["./", "/"]
  `{,../a/,../a/b/,../b/,z/}*`    => ["", "../a/", "../b/"]
}

test "alternatives with different roots have a base each, and share none" {
  pattern = wildpath.parse(`{src,/etc,./src,../lib}/*`)
  expect pattern.bases() == ["../lib/", "./src/", "/etc/", "src/"]
  expect pattern.base() == ""
}

test "there can be 1,000 bases, however many ways there are to spell each" {
  ending = each("/*", `{/,/}{a,b}*`, `{,}{,}/{a,b}`)
  expect bases_of(thousand + ending) == List.filled_by(1000, n => "{n.zero_pad(3)}/")
}

test "1,001 bases are too many, even if one reaches the rest, but the pattern still matches" {
  pattern = wildpath.parse("\{{thousand}/,}*")
  expect pattern.bases() fails TooManyBases { limit: 1000 }
  expect pattern.matches("123/x")
  expect bases_of("\{{thousand},x}/*") fails TooManyBases { limit: 1000 }
  expect "{TooManyBases { limit: 1000 }}" == "the pattern has more than 1000 different bases"
}

test "the limit is the same for bases that differ only in length" {
  expect bases_of(`{,a}`.repeat(999) + "z/*").size == 1000
  expect bases_of(`{,a}`.repeat(1000) + "z/*") fails TooManyBases { limit: 1000 }
}

test "2^200 combinations aren't expanded" {
  expect bases_of(`{a,b}`.repeat(200) + "/*") fails TooManyBases { limit: 1000 }
  expect bases_of("src/" + `{a,b}`.repeat(200) + "*/x") == ["src/"]
  expect bases_of(`{a,a}`.repeat(200) + "/*") == ["a".repeat(200) + "/"]
}

table Token | text: Str {
  a         | "a"
  wide      | "é"
  dot       | "."
  slash     | "/"
  folder    | "a/"
  parent    | "../"
  star      | "*"
  two_stars | "**"
  any_char  | "?"
  class     | "[a]"
}

Token is Spelled {
  fn spelling(self) -> Str { @text }
}

type Piece = pattern_trees.Piece<Token>

fn alternatives_of(pieces: [Piece]) -> List<Text> {
  expanded(pieces).map(tokens => tokens.map(token => token.text).join(""))
}

// The only letter in these tests that has a partner is `a`.
fn own_base(alternative: Str, ignore_case: Bool) -> Text {
  stops = if ignore_case { ascii_set("*?[a") } else { ascii_set("*?[") }
  fixed = alternative[..alternative.find_in(stops) else alternative.size]
  fixed[..(fixed.find_last('/') else -1) + 1]
}

fn reaches(start: Str, base: Str) -> Bool {
  further = base.strip_prefix(start) else return false
  names = further.split('/').list()
  names[..names.size - 1].all(name => name is not ("" | "." | ".."))
}

fn check(pattern: Str, alternatives: [Text], ignore_case: Bool = false) {
  own = Set.of(alternatives.map(alternative => own_base(alternative, ignore_case))).keys().sorted()
  bases = bases_of(pattern, ignore_case)
  expect bases == own.filter(base => not own.any(other => other != base and reaches(other, base)))
  for base in own { expect bases.count(start => reaches(start, base)) == 1 }
}

// The model takes exponential time, so it gets short patterns, which can't have too many bases.
type Pieces = List<Piece> where written(it).size < 40

test "generated patterns have the model's bases" (pieces: Pieces) {
  for ignore_case in [false, true] {
    check(written(pieces), alternatives_of(pieces), ignore_case)
    check(written(pieces) + "/", alternatives_of(pieces + [Piece.token(:slash)]), ignore_case)
  }
}

test "any three folders of up to two names have the model's bases" {
  names = ["", "/", "./", "../", ".../", "-/", "a./"]
  folders = Set.of(names.flat_map(first => names.map(second => first + second))).keys()
  first = each(0..folders.size)
  for second in 0..first {
    for third in 0..second {
      three = [first, second, third].map(index => folders[index])
      check("\{{three.join(",")}}", three)
    }
  }
}
