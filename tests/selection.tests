// Tests selections on examples.
import wildpath { EntryError, TooManyBases, escape, parse_selection }
import ./helpers { digit, thousand }

const tests: List<Text> = ["**/*.test.js", "!**/node_modules", "!.git/"]
const all_but_build: List<Text> = ["**", "!build/**", "build/docs/*.html", "!**/draft*"]
const no_logs: List<Text> = ["**", "!*.log", "!tmp/"]
const roots: List<Text> = [`{./src,../lib,/data}/**`, "!**/.*"]

// Returns whether the path is selected, and which entry decided.
fn decide(entries: [Text], path: Str, ignore_case: Bool = false) -> (Bool, Int?) {
  selection = parse_selection(entries, ignore_case)
  (selection.selects(path), selection.deciding_entry(path))
}

// The last entry that applies decides.
test decide {
  tests, "src/a.test.js"                 => (true, 0)
  tests, "node_modules2/a.test.js"       => (true, 0)
  tests, "web/node_modules/p/x.test.js"  => (false, 1)
  tests, "node_modules/p/index.js"       => (false, 1)
  tests, ".git/a.test.js"                => (false, 2)
  tests, "src/a.js"                      => (false, none)
  all_but_build, "build"                 => (true, 0)
  all_but_build, "build/docs/a.html"     => (true, 2)
  all_but_build, "build/docs/a.css"      => (false, 1)
  all_but_build, "build/docs/draft.html" => (false, 3)
  all_but_build, "drafts/a"              => (false, 3)
  [], ""                                 => (false, none)
}

// Only an exclusion applies to what's in a folder that it matches.
test decide {
  ["src", "*"], "src/a.c" => (false, none)
  no_logs, "x/a.log"      => (true, 0)
  no_logs, "tmp"          => (true, 0)
  no_logs, "a.log"        => (false, 1)
  no_logs, "a.log/b"      => (false, 1)
  no_logs, "tmp/"         => (false, 2)
  no_logs, "tmp/a"        => (false, 2)
}

// A folder doesn't count if its last name is empty, `.` or `..`.
test decide {
  roots, "./src/a.c"        => (true, 0)
  roots, "../lib/b.c"       => (true, 0)
  roots, "/data/c"          => (true, 0)
  roots, "./src/.cache/a.c" => (false, 1)
  roots, "./src/.../a.c"    => (false, 1)
  roots, "./src/../a.c"     => (true, 0)
  roots, "./src/.."         => (false, 1)
  ["**", "!"], "/a"         => (true, 0)
  ["**", "!"], ""           => (false, 1)
}

// Only an entry's first character can make it an exclusion, and nothing is trimmed.
test decide {
  [escape("!a!")], "!a!" => (true, 0)
  [escape("!a!")], "a!"  => (false, none)
  ["*", "!!a"], "a"      => (true, 0)
  ["*", "!!a"], "!a"     => (false, 1)
  [" !a"], " !a"         => (true, 0)
  ["*", "! a"], "a"      => (true, 0)
  ["a "], "a"            => (false, none)
}

const mixed: List<Text> = ["a/b.c", "!a", `a/k\*`, "a/*.h", "!a/x.h", "d/e", "!d/", "d/e"]

// Entries that are just paths take their turns among the others.
test decide {
  mixed, "a/k*"        => (true, 2)
  mixed, "a/y.h"       => (true, 3)
  mixed, "d/e"         => (true, 7)
  mixed, "a/b.c"       => (false, 1)
  mixed, "a/kk"        => (false, 1)
  mixed, "a/x.h"       => (false, 4)
  mixed, "d/f"         => (false, 6)
  mixed, "A/Y.H"       => (false, none)
  mixed, "A/Y.H", true => (true, 3)
  mixed, "D/E", true   => (true, 7)
  mixed, "A/X.H", true => (false, 4)
}

test "an escaped name, as the only entry, selects itself and no other" (rest: Text, other: Text) {
  name = each("", "!") + rest
  selection = parse_selection([escape(name)])
  expect selection.selects(name)
  expect selection.selects(other) == (other == name)
}

fn mistake(entries: [Text], ignore_case: Bool = false) -> EntryError? {
  _ = parse_selection(entries, ignore_case) catch e { return e }
  none
}

test "the first faulty entry is reported, at a position that counts its !" {
  expect mistake(["*.c", "!src/[ab", "[z-a]"])
    == EntryError { entry: 1, problem: :in_pattern(:unclosed_bracket), position: 5 }
  expect mistake(["*.c", "!src", "é[z-a]"])
    == EntryError { entry: 2, problem: :in_pattern(:backward_range), position: 2 }
  expect mistake([`a{`, "!["])
    == EntryError { entry: 0, problem: :in_pattern(:unclosed_brace), position: 1 }
}

test "an exclusion can't come first, whatever else is wrong" {
  expected = EntryError { entry: 0, problem: :exclusion_first, position: 0 }
  expect mistake(["!*.o", "**"]) == expected
  expect mistake(["![a"]) == expected
  expect mistake(["!", "["]) == expected
}

test "a faulty entry prints its number, its problem and its position" {
  expect mistake(["*.c", "!src/[ab"]).map(e => "{e}") == "entry 1: unclosed [ at position 5"
  expect mistake(["!*.o"]).map(e => "{e}") == "entry 0: an exclusion comes first, at position 0"
}

fn skips(entries: [Text], folder: Str) -> Bool { parse_selection(entries).can_skip(folder) }

test skips {
  tests, "node_modules"           => true
  tests, "web/node_modules/p/"    => true
  tests, ".git"                   => true
  tests, "src"                    => false
  tests, "web/.git"               => false
  all_but_build, "build/obj"      => true
  all_but_build, "build/docs/img" => true
  all_but_build, "drafts"         => true
  all_but_build, "build"          => false
  all_but_build, "build/docs"     => false
  ["**/*.c", "!**/*.c"], "old.c"  => true
  ["**/*.c", "!**/*.c"], "src"    => false
  roots, "./src/.cache"           => true
  roots, ".."                     => false
  roots, "/"                      => false
}

test "a list that selects nothing skips a folder, but never the top" {
  lists: List<List<Text>> = [["**", "!**"], []]
  entries = each(lists)
  expect skips(entries, "a")
  expect not skips(entries, each("", ".", "./"))
}

test "a path can be 50,000 folders deep" {
  deep = "a/".repeat(50_000)
  entries: List<Text> = ["**", "!**/b"]
  expect decide(entries, "{deep}x") == (true, 0)
  expect decide(entries, "{deep}b/x") == (false, 1)
  expect not skips(entries, deep)
}

fn bases_of(entries: [Text]) -> List<Text> { parse_selection(entries).bases() }

test bases_of {
  all_but_build           => [""]
  ["src/ui/*", "docs/**", "src/*.c", "../lib/*", "!docs", "!out/**"] => ["../lib/", "src/"]
  []                      => []
  ["**", "./*", "!**"]    => ["", "./"]
  ["a/**", "!a", "a/b/*"] => ["a/"]
  [`a/[\/]`, "b/*"]       => ["b/"]
}

test "the inclusions can have 1,000 different bases in all, and exclusions don't count" {
  expect bases_of(["{thousand}/*", "000/*.c"]) == List.filled_by(1000, n => "{n.zero_pad(3)}/")
  expect bases_of(["**", "!{thousand}{digit}/*"]) == [""]
}

test "1,001 bases are too many, even if they'd be left out, but the list still selects" {
  expect bases_of(["{thousand}/*", "*"]) fails TooManyBases { limit: 1000 }
  expect decide(["{thousand}/*", "*"], "123/x") == (true, 0)
  expect bases_of(["{thousand}/*", "x/*", "!x"]) fails TooManyBases { limit: 1000 }
  expect bases_of(["a/*", "{thousand}{digit}/*"]) fails TooManyBases { limit: 1000 }
}

fn base_of(entries: [Text]) -> Text { parse_selection(entries).base() }

test base_of {
  ["src/ui/*", "!docs"]                  => "src/ui/"
  ["src/ui/*", "src/util/*", "src/ui/a"] => "src/"
  ["é/*", "è/*"]                         => ""
  ["*", "src/*"]                         => ""
  ["/etc/*", "/var/*"]                   => "/"
  []                                     => ""
}

const no_clutter: List<Text> = ["**", "!**/thumbs.db", "!**/node_modules", "**/KEEP.*"]

// If case is ignored, that goes for inclusions and exclusions alike.
test decide {
  no_clutter, "a.c", true                    => (true, 0)
  no_clutter, "Node_Modules/keep.txt", true  => (true, 3)
  no_clutter, "Trip/Thumbs.DB", true         => (false, 1)
  no_clutter, "web/NODE_MODULES/x.js", true  => (false, 2)
  no_clutter, "Trip/Thumbs.DB", false        => (true, 0)
  no_clutter, "node_modules/keep.txt", false => (false, 2)
}

test "if case is ignored, an excluded folder is skipped however it's spelled" {
  selection = parse_selection(no_clutter[..3], ignore_case: true)
  expect selection.can_skip("web/Node_Modules") and not selection.can_skip("web")
  expect not skips(no_clutter[..3], "web/Node_Modules")
}

test "if case is ignored, a plain inclusion brings back a file from a plainly excluded folder" {
  entries: List<Text> = ["**", "!Docs/", `docs/Keep\[1\].md`]
  expect decide(entries, "DOCS/keep[1].MD", ignore_case: true) == (true, 2)
  expect decide(entries, "docs", ignore_case: true) == (true, 0)
  expect decide(entries, "docs/a.md", ignore_case: true) == (false, 1)

  selection = parse_selection(entries, ignore_case: true)
  expect selection.can_skip("docs/old") and not selection.can_skip("DOCS")
}

test "if case is ignored, a list's bases stop before any letter" {
  selection = parse_selection(["../2027/a/*", "../2028/B/*", "!../2028"], ignore_case: true)
  expect selection.bases() == ["../2027/"] and selection.base() == "../"
}

test "if case is ignored, the same entries are faulty" {
  expect mistake(["[Z-a]", "![a-Z]"], ignore_case: true)
    == EntryError { entry: 1, problem: :in_pattern(:backward_range), position: 2 }
  expect mistake(["!A"], ignore_case: true)
    == EntryError { entry: 0, problem: :exclusion_first, position: 0 }
}
