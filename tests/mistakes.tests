// Tests which mistake is reported and where, on examples and on mistakes that are planted.
import wildpath { Problem }

// Returns the problem and its position, or none if the pattern is valid.
fn reported(text: Str, ignore_case: Bool = false) -> (Problem, Int)? {
  _ = wildpath.parse(text, ignore_case) catch e { return (e.problem, e.position) }
  none
}

test "a backslash needs a character after it" {
  expect reported(`é\`) == (:unfinished_escape, 1)
  expect reported(`\\`) is none
}

test reported {
  "src/[ab"  => (:unclosed_bracket, 4)
  "[a]é["    => (:unclosed_bracket, 4)
  "[]"       => (:unclosed_bracket, 0)
  "[!]"      => (:unclosed_bracket, 0)
  "[a-"      => (:unclosed_bracket, 0)
  `[a\]`     => (:unclosed_bracket, 0)
  `[a\`      => (:unfinished_escape, 2)
  `\[a`      => none
  "x[z-a]"   => (:backward_range, 2)
  "[0-9a-Z]" => (:backward_range, 4)
  `[\b-\a]`  => (:backward_range, 1)
}

test "a forgotten bracket is reported, though a later name has one that could close it" {
  expect reported("src/[ab/*.[ch]") == (:unclosed_bracket, 4)
}

// A slash in a class shows that its ] was forgotten, unless there's another mistake in that class.
test reported {
  "[/]"        => (:unclosed_bracket, 0)
  "[+-/]"      => (:unclosed_bracket, 0)
  `[\\/]`      => (:unclosed_bracket, 0)
  "[]/]"       => (:unclosed_bracket, 0)
  "[a/b][z-a]" => (:unclosed_bracket, 0)
  "[a/z-a]"    => (:backward_range, 3)
  "[z-/]"      => (:backward_range, 1)
}

// The forgotten brackets that go unnoticed.
test reported {
  "src/[ab*.[ch]"   => none
  "src/[!ab/*.[ch]" => none
  `src/[ab\/*.[ch]` => none
  "src/ab]/*.[ch]"  => none
}

test "a forgotten bracket can swallow an alternative" {
  pattern = wildpath.parse(`{*.[ch,*.[ab]}`)
  expect pattern.matches("x.c") and pattern.matches("x.,") and not pattern.matches("x.o")
}

test "a misspelled class name is reported" {
  expect reported("x[a[:digits:]]") == (:unknown_class, 3)
  expect reported("[[:digit:]") == (:unclosed_bracket, 0)
}

test "the first brace that's left open is reported" {
  expect reported(`*.{png,svg`) == (:unclosed_brace, 2)
  expect reported(`{a}{b,{c}`) == (:unclosed_brace, 3)
  expect reported(`{a,{b`) == (:unclosed_brace, 0)
  expect reported(`{a\}`) == (:unclosed_brace, 0)
  expect reported(`{a,[b}`) == (:unclosed_bracket, 3)
}

test "a mistake prints its problem and its position" {
  message = {
    _ = wildpath.parse("*.[z-a]")
    ""
  } catch e {
    "{e}"
  }

  expect message == "backward character range at position 3"
}

// The tests below plant mistakes among valid parts, and expect the right one of them to be named.
// The answer comes from how the pattern was put together, and not from reading it.

// A part reads the same wherever it stands. `offset` counts the characters before its mistake.
table Part       | text: Str       | problem: Problem? | offset: Size {
  open           | `{`             | none              | 0
  close          | `}`             | none              | 0
  comma          | `,`             | none              | 0
  wide           | `é𝄞`            | none              | 0
  stars          | `**`            | none              | 0
  stray          | `z-a]`          | none              | 0
  escapes        | `\[\{\}\\`      | none              | 0
  open_in_class  | `[]{[]`         | none              | 0
  close_in_class | `[!]}]`         | none              | 0
  dashes         | `[-z\-az-]`     | none              | 0
  ranges         | `[a-aa-é-a]`    | none              | 0
  named          | `[[:upper:]-A]` | none              | 0
  backward       | `[b-a]`         | :backward_range   | 1
  backward_later | `[^é0-9é-z9-0]` | :backward_range   | 6
  backward_first | `[]-\[]`        | :backward_range   | 1
  backward_named | `[z-[:alpha:]]` | :backward_range   | 1
  unknown        | `[é[:no:]z-a]`  | :unknown_class    | 2
}

// These can only come last, since a ] after them would close them.
table Ending | text: Str    | problem: Problem?  | offset: Size {
  nothing    | ""           | none               | 0
  bracket    | `[`          | :unclosed_bracket  | 0
  empty      | `[!]`        | :unclosed_bracket  | 0
  brackets   | `[a[b}`      | :unclosed_bracket  | 0
  half_range | `[z-`        | :unclosed_bracket  | 0
  escaped    | `[a\]`       | :unclosed_bracket  | 0
  named      | `[[:digit:]` | :unclosed_bracket  | 0
  backward   | `[az-a`      | :backward_range    | 2
  backslash  | `\`          | :unfinished_escape | 0
  in_range   | `[a-\`       | :unfinished_escape | 3
}

fn expected(parts: [Part], ending: Ending) -> (Problem, Int)? {
  var position = 0, open = List<Int>()
  for part in parts {
    if part.problem is some(problem) { return (problem, position + part.offset) }
    if part is :open { open.push(position) }
    if part is :close { _ = open.pop() }
    position += part.text.char_count()
  }

  if ending.problem is some(problem) { return (problem, position + ending.offset) }
  (:unclosed_brace, try open.first())
}

fn check(parts: [Part], ending: Ending) {
  text = parts.map(part => part.text).join("") + ending.text
  expect (text, reported(text)) == (text, expected(parts, ending))
  expect (text, reported(text, ignore_case: true)) == (text, expected(parts, ending))
}

test "the right mistake is named among any three parts and an ending" {
  ending = each(Ending.all)
  for first in Part.all {
    for second in Part.all {
      for third in Part.all { check([first, second, third], ending) }
    }
  }
}

test "the right mistake is named after any number of valid parts" (
  parts: List<Part>,
  ending: Ending,
) {
  valid = parts.filter(part => part.problem is none)
  check(valid + parts, ending)
  check(valid, ending)
}

test "the first brace that's left open is named, however braces are nested" {
  var parts = List<Part>()
  for _ in 0..7 { parts.push(each(Part.open, :close, :comma)) }
  check(parts, :nothing)
}

test "a range is refused just when its ends are the wrong way round" {
  chars = `!,-/9A[\]^az{é𝄞`.char_list()
  first = each(chars)
  last = each(chars)
  text = `é[x\` + "{first}" + `-\` + "{last}]"
  expect reported(text, ignore_case: each(false, true))
    == if first > last { (Problem.backward_range, 3) } else { none }
}

table Member      | text: Str   | has_bare_slash: Bool {
  letter          | `é`         | false
  escaped         | `\/`        | false
  backslash       | `\\`        | false
  dash            | `\-`        | false
  spanning        | `+-9`       | false
  from_escaped    | `\/-9`      | false
  to_escaped      | `+-\/`      | false
  named           | `[:punct:]` | false
  slash           | `/`         | true
  from_slash      | `/-9`       | true
  to_slash        | `+-/`       | true
  unfinished_name | `[:a/`      | true
}

test "a class is unclosed just if it has an unescaped slash and isn't negated" {
  members = [each(Member.all), each(Member.all), each(Member.all)]
  inside = members.map(member => member.text).join("")
  has_bare_slash = members.any(member => member.has_bare_slash)
  expect reported("é/[{inside}]/a")
    == if has_bare_slash { (Problem.unclosed_bracket, 2) } else { none }
  expect reported("é/[!{inside}]/[^{inside}]") is none

  // Another mistake comes first if it's in that class, and not if it comes later.
  expect reported("[{inside}z-a]") == (:backward_range, 1 + inside.char_count())
  expect reported("[{inside}[:no:]]") == (:unknown_class, 1 + inside.char_count())
  if has_bare_slash { expect reported("[{inside}][z-a]") == (:unclosed_bracket, 0) }
}

test "any text is either parsed, or refused at a character that explains why" (picks: List<u8>) {
  alphabet = `ab/-!^:,é\*?[]{}`.char_list()
  chars = picks.map(pick => alphabet[Int(pick) % alphabet.size])
  pattern = wildpath.parse(Text.from_chars(chars)) catch e {
    match e.problem {
      :unclosed_bracket | :unknown_class => expect chars[e.position] == '['
      :unclosed_brace => expect chars[e.position] == '{'
      :backward_range => expect chars[e.position + 1..].first_items(2).has('-')
      :unfinished_escape => expect chars[e.position..] == ['\\']
    }

    return
  }

  base = pattern.base()
  expect base == "" or base.ends_with("/")
}
