// Checks that time grows only in proportion to the pattern's length, and to the path's. Each job is
// timed on one long input and on many short ones of the same total length. Comparing the two, in
// CPU time, gives the same verdict on a slow machine or a busy one.
import tasks
import unix
import wildpath
import ../core/own_bases
import ../core/parser

// A job whose time grew with the square of its input would take this many times as long.
const scale = 32

// This leaves room for a long input to miss the processor's caches.
const allowed_ratio = 4

// The pattern is `start`, many of `opening`, `middle`, and as many of `closing`. It's made to keep
// every part of itself in play on any path, and ends with a ! so that it never matches.
table Shape         | start: Str | opening: Str    | middle: Str | closing: Str {
  combinations      | "**"       | `{*a,**/,}`     | ""          | ""
  folders           | ""         | "**/"           | ""          | ""
  stars             | "**"       | `{}*`           | ""          | ""
  empty_choices     | "**"       | `{,,}`          | ""          | ""
  alternatives      | `**{`      | "aé/a,"         | "}"         | ""
  nested_at_the_end | "**"       | `{a,`           | "*"         | "}"
  nested_in_front   | "**"       | `{`             | "*"         | ",a}"
  wide_class        | "**["      | "x-z[:a"        | "x]"        | ""
  wide_negated      | "**[!"     | "x-z[:b"        | "x]"        | ""
  many_classes      | `**{`      | "[![:upper:]]," | "}"         | ""
}

fn Shape.text(self, count: Size) -> Text {
  "{@start}{@opening.repeat(count)}{@middle}{@closing.repeat(count)}!"
}

fn path_of(count: Size) -> Text { "aé/a".repeat(count) }

data TooSlow { name: Text, short_micros: Int, long_micros: Int }
data WrongAnswer { name: Text }

fn micros(name: Str, runs: Int, job: fn() -> Bool fails wildpath.ParseError) -> Int {
  start = unix.Process.read_clock(:thread)
  for _ in 0..runs {
    if not job() { fail WrongAnswer { name } }
  }

  (unix.Process.read_clock(:thread) - start) / 1000
}

// The job gets 0 for the short input and 1 for the long one, and returns whether its answer is
// right.
fn check(name: Str, job: fn(Size) -> Bool fails wildpath.ParseError) {
  // A disturbance can only add time, so the best of a few tries is the truest.
  var short_micros = Int.max_value(), long_micros = Int.max_value()
  for tries in 0..5 {
    if tries >= 2 and long_micros <= allowed_ratio * short_micros { break }
    short_micros = min(short_micros, micros(name, scale, () => job(0)))
    long_micros = min(long_micros, micros(name, 1, () => job(1)))
  }

  Console.print("{name}: {short_micros} µs short, {long_micros} µs long")
  if long_micros > allowed_ratio * short_micros { fail TooSlow { name, short_micros, long_micros } }
}

fn name_with_case(name: Str, ignore_case: Bool) -> Text {
  if ignore_case { "{name} in any case" } else { name }
}

fn check_shape(shape: Shape, ignore_case: Bool) {
  name = name_with_case(shape.name, ignore_case)
  texts = [shape.text(200), shape.text(200 * scale)]
  check("parse {name}", size => wildpath.parse(texts[size], ignore_case).base() == "")

  // A path in upper case keeps a pattern's letters in play only if case is ignored.
  paths = [path_of(16), path_of(16 * scale)].map(path => if ignore_case {
    path.upper_ascii()
  } else {
    path
  })

  patterns = [50, 50 * scale].map(count => wildpath.parse(shape.text(count), ignore_case))
  check("match {name}, by pattern", size => not patterns[size].matches(paths[0]))
  check("match {name}, by path", size => not patterns[0].matches(paths[size]))
  check("skip {name}, by pattern", size => not patterns[size].can_skip(paths[0]))
  check("skip {name}, by folder", size => not patterns[0].can_skip(paths[size]))
}

// Every entry is tried on the whole path, since none of them applies to it.
fn check_selection(name: Str, lists: [List<Text>]) {
  selections = lists.map(entries => wildpath.parse_selection(entries))
  paths = [path_of(16), path_of(16 * scale)]
  check("select {name}, by list", size => selections[size].deciding_entry(paths[0]) is none)
  check("select {name}, by path", size => selections[0].deciding_entry(paths[size]) is none)
  check("skip {name}, by list", size => not selections[size].can_skip(paths[0]))
  check("skip {name}, by folder", size => not selections[0].can_skip(paths[size]))
}

fn check_selections() {
  counts = [50, 50 * scale]
  for shape in [Shape.combinations, :folders, :alternatives] {
    check_selection("excluding {shape}", counts.map(count => ["**/b", "!" + shape.text(count)]))
  }

  entries: List<Text> = ["!**/b", `**/[\/]`, "!", "b/*"]
  lists = counts.map(count => ["**/b"] + entries.repeat(count))
  check_selection("many entries", lists)

  selections = lists.map(list => wildpath.parse_selection(list + ["../*"]))
  check("bases of many entries", size => (selections[size].bases().size == 2) catch _ { false })
}

// How a list of plain paths is written. `path` has an N where each entry has its own number.
table Manifest  | mark: Str | path: Str {
  one_folder    | ""        | "src/N.png"
  many_folders  | ""        | "src/N/a.png"
  escaped       | ""        | `!pages/[N]/{é}*`
  exclusions    | "!"       | "src/N/a.png"
  whole_folders | "!"       | "src/N/"
}

// The long job has more paths and a longer list, so a plain entry may add nothing for each path.
fn check_manifest(manifest: Manifest, ignore_case: Bool) {
  paths = List.filled_by(200 * scale, n => manifest.path.replace("N", "{n}"))
  entries = paths.map(path => manifest.mark + wildpath.escape(path))
  counts = [200, 200 * scale]
  selections = counts.map(count => {
    wildpath.parse_selection(["*.c"] + entries[..count] + ["!*.o"], ignore_case)
  })

  name = name_with_case(manifest.name, ignore_case)
  check("select from {name}", size => paths[..counts[size]].all(path => {
    selections[size].deciding_entry(path) is not none and not selections[size].selects("x{path}")
  }))

  check("skip among {name}", size => {
    paths[..counts[size]].all(path => selections[size].can_skip("{path}/x"))
  })
}

// Each of a deep path's folders is in play, since the entries begin with all of them.
fn check_deep_entries() {
  paths = [path_of(200), path_of(200 * scale)]
  lists: [List<Text>; 2] = [[paths[0], "!{paths[0]}/"], [paths[1], "!{paths[1]}/"]]
  check("parse deep paths", size => {
    wildpath.parse_selection(lists[size]).selects(paths[size]) catch _ { false }
  })

  selections = lists.map(list => wildpath.parse_selection(list))
  check("select a deep path", size => selections[size].deciding_entry("{paths[size]}/x") == 1)
  check("skip a deep folder", size => selections[size].can_skip(paths[size]))
}

type Nesting = side_by_side | in_first | in_second

// It has no wildcards, and its alternatives differ only in length, so `base` can't stop early.
fn fixed_text(nesting: Nesting, first: Str, second: Str, count: Size) -> Text {
  braces = match nesting {
    :side_by_side => "\{{first},{second}}".repeat(count)
    :in_first => "\{{first}".repeat(count) + ",{second}}".repeat(count)
    :in_second => "\{{first},{second}".repeat(count) + "}".repeat(count)
  }

  "src/{braces}{"a".repeat(4 * count)}"
}

fn check_shared_base(nesting: Nesting) {
  alternatives = ["", "a", "aa"]
  for first in alternatives {
    for second in alternatives {
      texts = [200, 200 * scale].map(count => fixed_text(nesting, first, second, count))
      patterns = texts.map(text => wildpath.parse(text))
      check("base of \{{first},{second}} {nesting}", size => patterns[size].base() == "src/")
    }
  }
}

// Alternatives that spell the same, or differ only where it doesn't count, have few bases.
fn check_few_bases() {
  for part in ["é", "a/", "../", `{a,a}`, `{,,}`, `{a/,a/}`, `{a,*}`] {
    patterns = [200, 200 * scale].map(count => {
      wildpath.parse(`{w,x,y,z}/{*,` + part.repeat(count) + "b/}" + `{a,b,}`.repeat(count) + "*/x")
    })

    expected = if part == "../" { 8 } else { 4 }
    check("bases with {part}", size => (patterns[size].bases().size == expected) catch _ { false })
  }
}

// The limit is small, so that even the short pattern is far past it.
fn check_too_many_bases(nesting: Nesting) {
  for (first, second) in [("", "a"), ("a", ""), ("a", "b"), ("b", "a"), ("a", "aa/")] {
    patterns = [200, 200 * scale].map(count => {
      parser.parse((fixed_text(nesting, first, second, count) + `{v,w,x,y,z}/`).char_list())
    })

    check("too many bases of \{{first},{second}} {nesting}", size => {
      _ = own_bases.find(patterns[size], limit: 4) catch _ { return true }
      false
    })
  }
}

fn check_names() {
  names = [`[*]/{?,\}é`.repeat(200), `[*]/{?,\}é`.repeat(200 * scale)]
  check("escape", size => wildpath.escape(names[size]).size > names[size].size)

  patterns = names.map(name => wildpath.parse(wildpath.escape(name)))
  check("base of a long name", size => patterns[size].base().ends_with("[*]/"))
}

fn main() {
  // If braces were expanded, or matching backtracked, even a short input would never finish.
  tasks.isolated(limits: tasks.Limits { cpu: :total(2m) }, () => {
    for shape in Shape.all { check_shape(shape, ignore_case: false) }
    for shape in [Shape.combinations, :alternatives, :wide_negated] {
      check_shape(shape, ignore_case: true)
    }

    for nesting in Nesting.all { check_shared_base(nesting) }
    for nesting in Nesting.all { check_too_many_bases(nesting) }
    check_selections()
    for manifest in Manifest.all {
      for ignore_case in [false, true] { check_manifest(manifest, ignore_case) }
    }

    check_deep_entries()
    check_few_bases()
    check_names()
  })
}
