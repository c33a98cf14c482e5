// Tests ignoring case on examples, and classes against the rule as it's worded.
import wildpath { ParseError, Pattern, escape }
import ../core/named_classes { NamedClass }

fn parse(text: Str) -> Pattern { wildpath.parse(text, ignore_case: true) }

fn is_match(pattern: Str, path: Str) -> Bool { parse(pattern).matches(path) }

const pictures = `**/*.{jpg,PNG}`

test is_match {
  pictures, "IMG_1.JPG"  => true
  pictures, "Trip/c.Jpg" => true
  pictures, "a.png"      => true
  pictures, "a.jpeg"     => false
}

test "case matters unless the caller asks to ignore it" {
  path = each("IMG_1.JPG", "Trip/c.Jpg", "a.png", "a.jpeg")
  expect not wildpath.parse(pictures).matches(path)
  expect not wildpath.parse(pictures, ignore_case: false).matches(path)
}

// A class matches a letter if it lists that or its partner, and a negated one if it lists neither.
test is_match {
  "[a-c]x", "BX"      => true
  "[a-c]x", "DX"      => false
  "[!a-c]", "d"       => true
  "[!a-c]", "D"       => true
  "[!a-c]", "b"       => false
  "[!a-c]", "B"       => false
  "[[:upper:]]", "q"  => true
  "[![:lower:]]", "1" => true
  "[![:lower:]]", "Q" => false
}

test "a range is judged as it's written" {
  expect is_match("[Z-a]", each("z", "Z", "a", "A", "_"))
  expect not is_match("[Z-a]", each("b", "B", `{`))
  expect parse("[a-Z]") fails ParseError { problem: :backward_range, position: 1 }
}

test "a class name still has to be in lower case" {
  expect parse("[[:UPPER:]]") fails ParseError { problem: :unknown_class, position: 1 }
}

// Only A to Z have partners, and they have them even if they're escaped.
test is_match {
  "été.txt", "éTé.TXT"     => true
  "été.txt", "ÉTÉ.TXT"     => false
  "k", "K"                 => true
  "k", "\u{212a}"          => false
  "\u{212a}", "k"          => false
  `\q`, "Q"                => true
  `Read\[me\]`, "READ[ME]" => true
  `Read\[me\]`, `READ{ME}` => false
}

expect escape("Read[me]") == `Read\[me\]`

test "an escaped name matches itself in any case, and no other" (name: Text, other: Text) {
  pattern = parse(escape(name))
  expect pattern.matches(name.lower_ascii()) and pattern.matches(name.upper_ascii())
  expect pattern.matches(other) == (other.lower_ascii() == name.lower_ascii())
}

const upper = "ABCDEFGHIJKLMNOPQRSTUVWXYZ".char_list()
const lower = "abcdefghijklmnopqrstuvwxyz".char_list()
const chars = List.filled_by(128, code => Char(u8(code))) + "éÉıİſ\u{212a}".char_list()

fn partner_or_self(char: Char) -> Char {
  if upper.find(char) is some(at) { return lower[at] }
  if lower.find(char) is some(at) { return upper[at] }
  char
}

test "a character matches just itself and its partner" {
  char = each(chars)
  pattern = parse(`\` + "{char}")
  for other in chars {
    expect pattern.matches("{other}") == (other == char or other == partner_or_self(char))
  }
}

fn check_class(members: Str) {
  written = wildpath.parse("[{members}]")
  (class, negated) = (parse("[{members}]"), parse("[!{members}]"))
  for char in chars {
    is_listed = written.matches("{char}") or written.matches("{partner_or_self(char)}")
    expect (char, class.matches("{char}")) == (char, is_listed)
    expect (char, negated.matches("{char}")) == (char, char != '/' and not is_listed)
  }
}

test "a range gains just its letters' partners, wherever it starts and ends" {
  ends = "0@ABMYZ[`abmyz\{É\u{212a}".char_list()
  first = each(0..ends.size)
  check_class("{each("", "Qe")}{ends[first]}-{each(ends[first..])}")
}

test "a named class gains just its letters' partners" {
  check_class("[:{each(NamedClass.all).name}:]")
}

fn skips(pattern: Str, folder: Str) -> Bool { parse(pattern).can_skip(folder) }

test skips {
  "src/**/*.c", "SRC"    => false
  "src/**/*.c", "Src/Ui" => false
  "src/**/*.c", "docs"   => true
  "é/*", "É"             => true
}

test "a negated class matches nothing if it leaves out only the partners of what it lists" {
  text = "a/[!\u{0}-`\{-\u{10ffff}]"
  expect skips(text, "a") and not wildpath.parse(text).can_skip("a")
}

fn bases_of(text: Str) -> (Text, List<Text>) { (parse(text).base(), parse(text).bases()) }

// A match can spell a letter either way, so no base has one.
test bases_of {
  "src/**"                  => ("", [""])
  "../2027/Trip/*"          => ("../2027/", ["../2027/"])
  "é/1a/*"                  => ("é/", ["é/"])
  `{./src,/etc,../lib}/*`   => ("", ["../", "./", "/"])
  `{a,b}`.repeat(10) + "/*" => ("", [""])
}
