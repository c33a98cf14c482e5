import codec
import file_details
import shlex
import system
import server/scenarios { CommandResult, run_command, start_command }

fn with_project(scene: fn()) {
  names = ["a.png", "docs/b.png", "src/c.png", "src/main.c", "src/ui/d.svg"]
  paths: List<Text> = names.map(name => "project/{name}")
  scenarios.run(main, autostart: false, files: paths.map(path => (path[..], ""[..])), scene)
}

test "the demo lists the files that match" with scenarios {
  with_project(() => {
    expect run_command(`project src/**/*.{png,svg}`)
      == CommandResult { stdout: "src/c.png\nsrc/ui/d.svg\n" }
    expect run_command("project */*.png") == CommandResult { stdout: "docs/b.png\nsrc/c.png\n" }
    expect run_command("project missing/*") == CommandResult {}
    expect run_command("project src/main.c/*") == CommandResult {}
  })
}

test "the demo refuses a bad pattern, and one that leaves the folder" with scenarios {
  with_project(() => {
    expect run_command("project src/[ab")
      == CommandResult { exit_code: 2, stderr: "demo: entry 0: unclosed [ at position 4\n" }
    expect run_command("project/src ../docs/*").exit_code == 1
  })
}

test "the demo fails if the folder isn't there" with scenarios {
  with_project(() => {
    expect run_command("projcet *.png")
      == CommandResult { exit_code: 1, stderr: "demo: projcet isn't a folder\n" }
  })
}

test "whatever the pattern, the demo succeeds just if it was given a folder" with scenarios {
  folders = ["project", "project/", "project/src/ui"]
  others = ["missing", "project/missing", "project/a.png", "project/a.png/below"]
  folder = each(folders[..] + others)
  pattern = each("**", "a.png", "src/*", "missing/*", `{src,docs}/*`)
  with_project(() => {
    expect run_command("{folder} {pattern}").exit_code == if folders.has(folder) { 0 } else { 1 }
  })
}

// In this project, `link` leads to `real`, and `out` leads out of the project.
fn with_links(scene: fn()) {
  names = ["top.md", "src/a.c", "src/ui/u.c", "docs/b.md", "real/r.txt"]
  var paths: List<Text> = names.map(name => "project/{name}")
  paths.push("lib/l.c")
  scenarios.run(main, autostart: false, files: paths.map(path => (path[..], ""[..])), () => {
    file_details.make_symlink("real", "project/link")
    file_details.make_symlink("../lib", "project/out")
    scene()
  })
}

test "the demo lists the files of alternatives with different roots" with scenarios {
  with_links(() => {
    expect run_command(`project {./src,docs}/*`)
      == CommandResult { stdout: "./src/a.c\ndocs/b.md\n" }
    expect run_command(`project {link,gone,docs,./src}/*`)
      == CommandResult { stdout: "./src/a.c\ndocs/b.md\nlink/r.txt\n" }
  })
}

test "the demo prints only an error if an alternative leaves the folder" with scenarios {
  with_links(() => {
    expect run_command(`project {../lib,src}/*`)
      == CommandResult { exit_code: 1, stderr: "error: it has .. as one of its parts\n" }
    expect run_command(`project {./src,/etc}/*`)
      == CommandResult { exit_code: 1, stderr: "error: it isn't inside the folder\n" }
  })
}

test "two alternatives list what each does alone, once, or are refused if either is"
    with scenarios {
  inside = ["src", "src/ui", "docs", ".", "./src", "src/", "src/./ui", "link", "gone", "top.md"]
  roots = inside[..] + ["../lib", "src/../docs", "/etc", "out"]
  index = each(0..roots.size)
  pair = [roots[index], each(roots[index..])]
  ending = each("*", "**")
  with_links(() => {
    alone = pair.map(root => run_command("project {root}/{ending}"))
    together = run_command("project \{{pair.join(",")}}/{ending}")
    refusals = alone.filter(run => run.exit_code != 0)
    if refusals.is_empty() {
      expect together.exit_code == 0 and together.stderr == ""
      listed = alone[0].stdout + alone[1].stdout
      expect together.stdout.lines().sorted() == Set.of(listed.lines()).keys().sorted()
    } else {
      expect together.exit_code == 1 and together.stdout == "" and refusals.has(together)
    }
  })
}

test "with too many bases, the demo warns, and walks from the one that they share" with scenarios {
  many = `{a,b}`.repeat(10)
  stderr = "demo: files may be missed, since the pattern has more than 1000 different bases\n"
  with_links(() => {
    expect run_command("project \{{many},./src,docs}/*")
      == CommandResult { stdout: "docs/b.md\n", stderr }
    expect run_command("project link/\{{many}/,}*")
      == CommandResult { stdout: "link/r.txt\n", stderr }
    expect run_command("project ../{many}/*").exit_code == 1
  })
}

test "a walk follows no link below its base, and comes to no dots after a wildcard" with scenarios {
  with_links(() => {
    expect run_command(`project {*.md,link/*}`) == CommandResult { stdout: "top.md\n" }
    expect run_command(`project */{.,..}/*`) == CommandResult {}
  })
}

fn with_build(scene: fn()) {
  names = ["a.c", "build/docs/a.html", "build/docs/draft.html", "build/obj/a.o"]
  paths: List<Text> = names.map(name => "project/{name}")
  scenarios.run(main, autostart: false, files: paths.map(path => (path[..], ""[..])), scene)
}

test "the demo lists what a list selects, and enters no folder that can be skipped" with scenarios {
  with_build(() => {
    // A walk that tried to list this folder would fail.
    file_details.chmod("project/build/obj", 0)
    expect run_command("project **").exit_code == 1

    expect run_command("project ** !build/** build/docs/*.html !**/draft*")
      == CommandResult { stdout: "a.c\nbuild/docs/a.html\n" }
    expect run_command("project build/obj/* !build") == CommandResult {}
  })
}

test "the demo needs an entry, and prints only the error if one is faulty" with scenarios {
  comes_first = "demo: entry 0: an exclusion comes first, at position 0\n"
  with_build(() => {
    expect run_command("project *.c !src/[ab [z-a]")
      == CommandResult { exit_code: 2, stderr: "demo: entry 1: unclosed [ at position 5\n" }
    expect run_command("project !*.o **") == CommandResult { exit_code: 2, stderr: comes_first }
    expect run_command("project ![a") == CommandResult { exit_code: 2, stderr: comes_first }
    expect run_command("project").exit_code == 2
  })
}

test "the demo treats the bases of a list as it does a pattern's" with scenarios {
  with_links(() => {
    expect run_command("project link/* gone/* docs/* ./src/* docs/*.md")
      == CommandResult { stdout: "./src/a.c\ndocs/b.md\nlink/r.txt\n" }
    expect run_command("project *.md link/*") == CommandResult { stdout: "top.md\n" }
    expect run_command("project docs/* ../lib/*")
      == CommandResult { exit_code: 1, stderr: "error: it has .. as one of its parts\n" }
    expect run_command("project docs/* ../lib/* !../lib") == CommandResult { stdout: "docs/b.md\n" }
  })
}

test "with too many bases, a list is walked from the one they share, unless that can be skipped"
    with scenarios {
  many = `{a,b}`.repeat(10)
  stderr = "demo: files may be missed, since the pattern has more than 1000 different bases\n"
  with_links(() => {
    expect run_command("project link/{many}/* link/*")
      == CommandResult { stdout: "link/r.txt\n", stderr }
    expect run_command("project out/{many}/*").exit_code == 1
    expect run_command("project out/{many}/* !out") == CommandResult { stderr }
  })
}

fn with_files(names: [Str], scene: fn()) {
  paths: List<Text> = names.map(name => "project/{name}")
  scenarios.run(main, autostart: false, files: paths.map(path => (path[..], ""[..])), scene)
}

test "the demo ignores case only if it's asked to" with scenarios {
  names = ["IMG_1.JPG", "Trip/b.jpg", "Trip/c.Jpg", "Trip/notes.txt", "Trip/Cache/d.jpg"]
  with_files(names, () => {
    expect run_command("--ignore-case project **/*.jpg !**/cache")
      == CommandResult { stdout: "IMG_1.JPG\nTrip/b.jpg\nTrip/c.Jpg\n" }
    expect run_command("project **/*.jpg !**/cache")
      == CommandResult { stdout: "Trip/Cache/d.jpg\nTrip/b.jpg\n" }
  })
}

test "ignoring case, the demo finds every spelling of a folder, and enters no other"
    with scenarios {
  with_files(["SRC/a.c", "Src/UI/b.C", "docs/d.c", "src/ui/c.c"], () => {
    // A walk that tried to list this folder would fail.
    file_details.chmod("project/docs", 0)

    expect run_command("project sRc/**/*.c --ignore-case")
      == CommandResult { stdout: "SRC/a.c\nSrc/UI/b.C\nsrc/ui/c.c\n" }
    expect run_command("project --ignore-case ./src/ui/* ./SRC/UI/*")
      == CommandResult { stdout: "./Src/UI/b.C\n./src/ui/c.c\n" }
  })
}

test "ignoring case, the demo fails as it does otherwise" with scenarios {
  (words, exit_code) = each(
    ("project *.c [a-Z]", 2),
    ("project !*.o", 2),
    ("project", 2),
    ("missing *", 1),
    ("project docs/* ../lib/*", 1),
    ("project /etc/*", 1),
  )
  with_links(() => {
    expect run_command("--ignore-case {words}").exit_code == exit_code
    expect run_command("--ignore-case {words}") == run_command(words)
  })
}

// In /data/p, `link` leads to `real`, and `out` leads to a folder outside.
fn with_spellings(scene: fn()) {
  names = [
    "README.md", "real/r.txt", "src/a.c", "src/ui/b.c", "lib/l.c", "Photos/a.jpg", "PHOTOS/b.jpg",
  ]
  var paths: List<Text> = names.map(name => "/data/p/{name}")
  paths.push("/data/other/o.c")
  scenarios.run(main, autostart: false, files: paths.map(path => (path[..], ""[..])), () => {
    file_details.make_symlink("real", "/data/p/link")
    file_details.make_symlink("../other", "/data/p/out")
    scene()
  })
}

fn in_any_case(entries: Str) -> CommandResult { run_command("--ignore-case /data/p {entries}") }

test "ignoring case, the demo gets through the links, dots and empty names in a base"
    with scenarios {
  with_spellings(() => {
    expect in_any_case("link/*") == CommandResult { stdout: "link/r.txt\n" }
    expect in_any_case("LINK/*") == CommandResult { stdout: "link/r.txt\n" }
    expect in_any_case(`{link,real}/*`) == CommandResult { stdout: "link/r.txt\nreal/r.txt\n" }
    expect in_any_case("SRC/./UI/*") == CommandResult { stdout: "src/./ui/b.c\n" }
    expect in_any_case("src//ui/*") == CommandResult { stdout: "src//ui/b.c\n" }
    expect in_any_case("*.md link/*") == CommandResult { stdout: "README.md\n" }
  })
}

test "ignoring case, the demo lists each path once, in the order of the disk's spellings"
    with scenarios {
  photos = CommandResult { stdout: "PHOTOS/b.jpg\nPhotos/a.jpg\n" }
  with_spellings(() => {
    expect in_any_case("photos/**") == photos
    expect in_any_case("photos/** Photos/*") == photos
    expect in_any_case("src/** SRC/ui/*") == CommandResult { stdout: "src/a.c\nsrc/ui/b.c\n" }
    expect in_any_case("SRC/* lib/*") == CommandResult { stdout: "lib/l.c\nsrc/a.c\n" }
    expect in_any_case("gone/*") == CommandResult {}
  })
}

test "ignoring case, the demo refuses a base that leaves the folder, unless it can be skipped"
    with scenarios {
  with_spellings(() => {
    for entries in ["src/../lib/*", "gone/../lib/*", "out/*", "out/gone/*", "src/* out/*"] {
      refusal = in_any_case(entries)
      expect refusal.exit_code == 1 and refusal.stdout == "" and refusal.stderr != ""
      expect refusal == run_command("/data/p {entries}")
    }

    expect in_any_case("OUT/*") == in_any_case("out/*")
    expect in_any_case("out/* lib/* !OUT") == CommandResult { stdout: "lib/l.c\n" }
  })
}

test "ignoring case, the demo warns of too many bases, and searches each spelling of the shared one"
    with scenarios {
  many = `{a,b}`.repeat(10)
  stderr = "demo: files may be missed, since the pattern has more than 1000 different bases\n"
  with_spellings(() => {
    expect in_any_case("photos/\{{many}/,}*")
      == CommandResult { stdout: "PHOTOS/b.jpg\nPhotos/a.jpg\n", stderr }
    expect in_any_case("LINK/\{{many}/,}*") == CommandResult { stdout: "link/r.txt\n", stderr }
    expect in_any_case("OUT/{many}/*").exit_code == 1
    expect in_any_case("out/{many}/* !OUT") == CommandResult { stderr }
  })
}

// [!L] matches l only while case matters.
test "ignoring case, the demo searches a base that's only excluded when case matters"
    with scenarios {
  with_spellings(() => {
    expect run_command("/data/p lib/* link/* ![!L]*") == CommandResult {}
    expect in_any_case("lib/* link/* ![!L]*") == CommandResult { stdout: "lib/l.c\nlink/r.txt\n" }
  })
}

test "ignoring case, the demo fails if it can't list a folder that may hold another spelling"
    with scenarios {
  with_files(["closed/src/a.c", "closed/1/b.c"], () => {
    file_details.chmod("project/closed", 0o100)
    expect run_command("project closed/src/*") == CommandResult { stdout: "closed/src/a.c\n" }

    failed = run_command("--ignore-case project closed/src/*")
    expect failed.exit_code == 1 and failed.stdout == ""
    expect run_command("--ignore-case project closed/1/*")
      == CommandResult { stdout: "closed/1/b.c\n" }
  })
}

test "ignoring case, an absolute pattern has to spell just the folder's own path exactly"
    with scenarios {
  refusal = CommandResult { exit_code: 1, stderr: "error: it isn't inside the folder\n" }
  with_spellings(() => {
    expect in_any_case("/data/p/src/*") == CommandResult { stdout: "/data/p/src/a.c\n" }
    expect in_any_case("/data/p/SRC/*.C") == CommandResult { stdout: "/data/p/src/a.c\n" }
    expect in_any_case("/data/P/src/*") == refusal
    expect in_any_case("/etc/*") == refusal
  })
}

table Name    | text: Str {
  two_folders | "a"
  in_capitals | "A"
  only_other  | "b"
  link        | "l"
  beside_link | "L"
  way_out     | "o"
  other_out   | "O"
  digit       | "1"
  dot         | "."
  dots        | ".."
  empty       | ""
}

table Ending | text: Str {
  everything | "**"
  names      | "*"
  one_file   | "F"
  not_upper  | "[!A-L]"
}

data Drawn { names: List<Name>, ending: Ending }
type FewDrawn = List<Drawn> where it.size <= 2

// A long path would be on no disk, so only the first few names are written.
fn Drawn.text(self) -> Text {
  @names.first_items(3).map(name => "{name.text}/").join("") + @ending.text
}

// Each `l` is a link to a folder inside, and each `o` is a link to one outside.
fn with_maze(scene: fn()) {
  folders = ["", "a/", "a/a/", "a/B/", "A/", "A/A/", "A/1/", "B/", "L/", "L/a/", "1/", "1/A/"]
  var paths: List<Text> = folders.map(folder => "/data/p/{folder}f")
  paths.push("/data/other/f")
  scenarios.run(main, autostart: false, files: paths.map(path => (path[..], ""[..])), () => {
    file_details.make_symlink("a", "/data/p/l")
    file_details.make_symlink("../1", "/data/p/A/l")
    file_details.make_symlink("../other", "/data/p/o")
    file_details.make_symlink("../../other", "/data/p/A/o")
    scene()
  })
}

fn run_in_maze(words: [Text]) -> CommandResult {
  run_command("/data/p " + shlex.join(words.map(word => word[..])))
}

fn every_spelling(base: Str) -> List<Text> {
  var spelled: List<Text> = [""]
  for char in base.chars {
    forms = Set.of([char.lower_ascii(), char.upper_ascii()]).keys()
    spelled = spelled.flat_map(start => forms.map(form => "{start}{form}"))
  }

  spelled
}

// The model runs the demo without the option, from each spelling of each base in turn.
fn check_ignoring_case(entries: [Text]) {
  selection = wildpath.parse_selection(entries, ignore_case: true)
  inclusions = entries.filter(entry => not entry.starts_with("!"))
  bases = wildpath.parse("\{{inclusions.join(",")}}").bases()
  searches = bases
    .filter(base => not selection.can_skip(base))
    .flat_map(base => every_spelling(base))
    .map(start => run_in_maze(["{start}**"]))

  run = run_in_maze(entries + ["--ignore-case"])
  if searches.any(search => search.exit_code != 0) {
    expect run.exit_code == 1 and run.stdout == "" and run.stderr != ""
    return
  }

  found = Set.of(searches.map(search => search.stdout).join("").lines())
  expect run.exit_code == 0 and run.stderr == ""
  expect run.stdout.lines().sorted()
    == found.keys().filter(path => selection.selects(path)).sorted()

  // Whatever the model says, no file is lost, and no refusal is hidden.
  plain = run_in_maze(entries)
  for path in plain.stdout.lines() {
    if selection.selects(path) { expect run.stdout.lines().has(path) }
  }

  if plain.exit_code != 0 {
    expect wildpath.parse_selection(entries).bases().any(base => selection.can_skip(base))
  }
}

test "ignoring case, any base of two names is searched in each spelling, or refused"
    with scenarios {
  first = each(Name.all)
  with_maze(() => {
    for second in Name.all {
      check_ignoring_case([Drawn { names: [first, second], ending: :everything }.text()])
    }
  })
}

test "ignoring case, a drawn list loses no file and hides no refusal" (
  first: Drawn,
  exclusions: FewDrawn,
  later: FewDrawn,
) with scenarios {
  entries =
    [first.text()] + exclusions.map(drawn => "!{drawn.text()}") + later.map(drawn => drawn.text())
  with_maze(() => check_ignoring_case(entries))
}

test "an absolute pattern inside the folder lists what the relative one does" (drawn: Drawn)
    with scenarios {
  // The folder may be given by a link, and then a pattern can begin with either of its paths.
  (root, top) = each(
    ("/data/p", "/data/p/"),
    ("/data/p/", "//data/./p//"),
    ("/data/Alias", "/data/p/"),
    ("/data/Alias", "/data/Alias/"),
  )
  option = each("", "--ignore-case")
  with_maze(() => {
    file_details.make_symlink("p", "/data/Alias")
    relative = run_command("{option} {root} ./{drawn.text()}")
    stdout = relative.stdout.lines().map(path => "{top}{path}\n").join("")
    expect run_command("{option} {root} {top}./{drawn.text()}")
      == CommandResult { ..relative, stdout }
  })
}

fn with_raw_files(paths: [List<u8>], scene: fn()) {
  names = paths.map(path => system.decode_file_name(path))
  with_files(names.map(name => name[..]), scene)
}

// A CommandResult holds text, in which a byte that isn't UTF-8 looks the same as its escape.
fn printed_bytes(words: Str) -> List<u8> {
  demo = start_command(words)
  expect demo.wait_for_exit(1m) == 0
  demo.stdout_bytes()
}

fn as_lines(paths: [List<u8>]) -> List<u8> { paths.flat_map(path => concat([path, "\n"])) }

test "the demo prints the bytes of a name that isn't UTF-8" with scenarios {
  paths = ["636166e92e6a7067", "64ff2f612e6a7067", "71f48fbba92e6a7067"][..].map(
    hex => codec.from_hex(hex) else panic("it isn't hexadecimal")
  )
  option = each("", "--ignore-case")
  with_raw_files(paths, () => {
    expect printed_bytes("{option} project **/*.jpg") == as_lines(paths)
    expect printed_bytes("{option} project caf?.jpg") == as_lines(paths[..1])
  })
}

test "the demo lists nothing if a selected path holds a line feed" with scenarios {
  stderr = `demo: a selected path holds a line feed: x\n/etc/passwd` + "\n"
  option = each("", "--ignore-case")
  with_files(["a.txt", "x\n/etc/passwd"], () => {
    expect run_command("{option} project **") == CommandResult { exit_code: 1, stderr }
    expect run_command("{option} project **/passwd") == CommandResult { exit_code: 1, stderr }
    expect run_command("{option} project *.txt") == CommandResult { stdout: "a.txt\n" }
    expect run_command("{option} project ** !x?") == CommandResult { stdout: "a.txt\n" }
  })
}

// Side by side, some of these make valid UTF-8, including the characters that stand for bad bytes.
const name_parts: List<List<u8>> = [
  ['a'],
  ['A'],
  [' '],
  ['\n'],
  ['\r'],
  ['\\', 'n'],
  [0x1b],
  [0xc3],
  [0xa9],
  [0xff],
  [0xf4, 0x8f, 0xbb],
]

fn odd_name(picks: [u8]) -> List<u8> {
  ['n'] + picks.first_items(4).flat_map(pick => name_parts[Int(pick) % name_parts.size])
}

type OddFiles = List<(List<u8>, List<u8>)> where it.size <= 4

test "whatever the names, each line is the path of one selected file, or nothing is listed" (
  drawn: OddFiles,
) with scenarios {
  paths = drawn.map(((folder, name)) => concat([odd_name(folder), "/", odd_name(name)]))
  lists: List<List<Text>> = [["**"], ["**", "!*/n?"], ["na/*", "nA/*", "n\n/*"]]
  entries = each(lists)
  ignore_case = each(false, true)
  selection = wildpath.parse_selection(entries, ignore_case)
  selected = Set.of(paths).keys().filter(path => selection.selects(system.decode_file_name(path)))

  with_raw_files(paths + [copy "other/n".bytes], () => {
    option = if ignore_case { "--ignore-case" } else { "" }
    demo = start_command("{option} project {shlex.join(entries.map(entry => entry[..]))} !other")
    exit_code = demo.wait_for_exit(1m)
    if selected.any(path => path.has('\n')) {
      expect exit_code == 1 and demo.stdout_bytes() == []
      expect demo.stderr().count("\n") == 1 and demo.stderr().contains(`\n`)
    } else {
      expect exit_code == 0
      expect demo.stdout_bytes().split('\n').map(line => copy line).sorted()
        == (selected + [[]]).sorted()
    }
  })
}

// In /data/p, `b.c` leads to a file, `back` leaves the folder and returns, and `dead` leads
// nowhere.
fn with_odd_links(scene: fn()) {
  paths: List<Text> =
    ["top.md", "src/a.c", ".git/config", "build/x.o"].map(name => "/data/p/{name}")
  scenarios.run(main, autostart: false, files: paths.map(path => (path[..], ""[..])), () => {
    file_details.make_symlink("src/a.c", "/data/p/b.c")
    file_details.make_symlink("../p/src", "/data/p/back")
    file_details.make_symlink("gone", "/data/p/dead")
    scene()
  })
}

// Runs the demo with and without --ignore-case, which has to make no difference.
fn run_both_ways(words: Str) -> CommandResult {
  run = run_command(words)
  expect run_command("--ignore-case {words}") == run
  run
}

test "a link to a file is never listed, and a link to nothing is passed over" with scenarios {
  with_odd_links(() => {
    for pattern in ["b.c", "*.c", "dead/*"] {
      expect run_both_ways("/data/p {pattern}") == CommandResult {}
    }
  })
}

test "an exclusion has to be spelled as the paths are" with scenarios {
  everything = CommandResult { stdout: ".git/config\nbuild/x.o\nsrc/a.c\ntop.md\n" }
  with_odd_links(() => {
    expect run_both_ways("/data/p ./** !.git")
      == CommandResult { stdout: "./.git/config\n./build/x.o\n./src/a.c\n./top.md\n" }
    expect run_both_ways("/data/p ** !./src") == everything
    expect run_both_ways("/data/p ** !/src") == everything
  })
}

test "a stray comma in an exclusion excludes every folder" with scenarios {
  with_odd_links(() => {
    expect run_both_ways(`/data/p ** !**/{build,dist,}`) == CommandResult { stdout: "top.md\n" }
  })
}

test "a link whose target leaves the folder is refused, even if it comes back" with scenarios {
  with_odd_links(() => {
    for entries in ["back/*", "src/* back/*"] {
      refusal = run_both_ways("/data/p {entries}")
      expect refusal.exit_code == 1
        and refusal.stdout == ""
        and refusal.stderr.starts_with("error: ")
    }
  })
}

test "plain paths can be in 1,000 folders, and the demo warns of one more" with scenarios {
  entries = "src/a.c " + List.filled_by(999, n => "d{n + 1}/f").join(" ")
  stderr = "demo: files may be missed, since the pattern has more than 1000 different bases\n"
  with_odd_links(() => {
    expect run_both_ways("/data/p {entries}") == CommandResult { stdout: "src/a.c\n" }
    expect run_both_ways("/data/p {entries} d1000/f")
      == CommandResult { stdout: "src/a.c\n", stderr }
  })
}

test "with an absolute inclusion, an exclusion applies to the folders above the root"
    with scenarios {
  scenarios.run(main, autostart: false, files: [("/data/.config/q/f", "")], () => {
    expect run_both_ways("/data/.config/q ** !**/.*") == CommandResult { stdout: "f\n" }
    expect run_both_ways("/data/.config/q /data/.config/q/** !**/.*") == CommandResult {}
  })
}

const readme: [u8] = embed "../README.md"
const source: [u8] = embed "main.stet"

test "the walker in README.md is the one that these tests run" {
  code = source[source.find_bytes("import cli") else panic("the demo has no imports")..]
  expect readme.contains(code.replace("import wildpath", "import local/wildpath"))
}
