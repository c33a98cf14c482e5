// Runs large and hostile inputs through a built program, each with a limit on its CPU time. Most
// would take hours if braces were expanded, or if matching or parsing backtracked. The limits are
// ten times what an unoptimized run takes, or more, and growth.stet is the finer check.
import tasks
import wildpath { EntryError, ParseError }

data WrongAnswer { name: Text }

fn check(
  name: Str,
  limit: Duration,
  is_right: concurrent fn() -> Bool fails ParseError | EntryError,
) {
  start = Clock.monotonic()
  if not tasks.isolated(limits: tasks.Limits { cpu: :total(limit) }, is_right) {
    fail WrongAnswer { name }
  }

  Console.print("{name}: {Clock.monotonic() - start}")
}

fn count_bases(pattern: Str) -> Int? {
  wildpath.parse(pattern).bases().size catch wildpath.TooManyBases(_) { return none }
}

fn main() {
  paths: List<Text> = List.filled_by(100_000, n => {
    "src/components/group{n % 100}/widgets/icon_{n}.{["png", "svg", "ts", "css"][n % 4]}"
  })

  check("100,000 ordinary paths", 15s, () => {
    pattern = wildpath.parse(`src/**/*.{png,svg}`)
    paths.count(path => pattern.matches(path)) == 50_000
  })

  check("10,000 alternatives against 100 paths", 1m, () => {
    names = paths[..10_000].map(path => wildpath.escape(path))
    pattern = wildpath.parse("\{{names.join(",")}}")
    pattern.base() == "src/components/"
      and paths[9_950..10_050].count(path => pattern.matches(path)) == 50
  })

  check("2^2000 combinations against 4,096 characters", 2m, () => {
    pattern = wildpath.parse(`{*a,**/}`.repeat(2000) + "b")
    path = "a".repeat(4096)
    not pattern.matches(path) and pattern.matches(path + "b") and not pattern.can_skip(path)
  })

  check("the base of 20,000 optional characters", 15s, () => {
    wildpath.parse("src/" + `{,a}`.repeat(20_000) + "a".repeat(80_000) + "/*").base() == "src/"
  })

  check("a million nested braces", 5s, () => {
    pattern = wildpath.parse(`{`.repeat(1_000_000) + "a/b" + "}".repeat(1_000_000))
    pattern.matches("a/b") and pattern.base() == "a/" and pattern.can_skip("b")
  })

  check("the bases of 2^200 combinations", 500ms, () => {
    braces = `{a,b}`.repeat(200)
    count_bases("{braces}/*") is none and count_bases("src/{braces}*/x") == 1
  })

  check("1,000 bases of 4,000 characters", 1m, () => {
    count_bases(`{0,1,2,3,4,5,6,7,8,9}`.repeat(3) + "abc/".repeat(1000)) == 1000
  })

  check("the bases of a million nested braces", 10s, () => {
    count_bases(`{`.repeat(1_000_000) + "a/,b/" + "}".repeat(1_000_000)) == 2
  })

  check("a class with a million unfinished names", 5s, () => {
    wildpath.parse("[" + "[:a".repeat(1_000_000) + "]").matches(":")
  })

  check("an escaped name of a million characters", 5s, () => {
    name = `[*]/{?,\}é`.repeat(100_000)
    pattern = wildpath.parse(wildpath.escape(name))
    pattern.matches(name) and pattern.base().size == name.size - `{?,\}é`.size
  })

  check("a selection on a path that's 50,000 folders deep", 2s, () => {
    selection = wildpath.parse_selection(["**", "!**/b"])
    deep = "a/".repeat(50_000)
    selection.deciding_entry("{deep}x") == 0
      and selection.deciding_entry("{deep}b/x") == 1
      and not selection.can_skip(deep)
  })

  check("10,000 entries against 100 paths, and their 100 bases", 15s, () => {
    selection = wildpath.parse_selection(paths[..10_000].map(path => wildpath.escape(path)))
    paths[9_950..10_050].count(path => selection.selects(path)) == 50
      and ((selection.bases().size == 100) catch _ { false })
  })

  check("100,000 ordinary paths in any case", 30s, () => {
    selection = wildpath.parse_selection([`SRC/**/*.{PNG,Svg}`, "!**/GROUP0"], ignore_case: true)
    paths.count(path => selection.selects(path)) == 49_000
  })

  check("a million letters in any case", 15s, () => {
    name = "aB/cD".repeat(200_000)
    pattern = wildpath.parse(name, ignore_case: true)
    pattern.matches(name.upper_ascii()) and ((pattern.bases() == [""]) catch _ { false })
  })
}
