// Compares the demo with models, on patterns and names that are combined or drawn. Most of the
// models are other runs of the demo, on simpler patterns.
import file_details
import shlex
import system
import wildpath
import server/scenarios { CommandResult, run_command, start_command }
import ./main { Tree, linked, raw_tree, with_tree }

test "two alternatives list what each does alone, once, or are refused if either is"
    with scenarios {
  inside = ["src", "src/ui", "docs", ".", "./src", "src/", "src/./ui", "link", "gone", "top.md"]
  roots = inside[..] + ["../lib", "src/../docs", "/etc", "out"]
  index = each(0..roots.size)
  pair = [roots[index], each(roots[index..])]
  ending = each("*", "**")
  with_tree(linked, () => {
    alone = pair.map(root => run_command("project {root}/{ending}"))
    together = run_command("project \{{pair.join(",")}}/{ending}")
    refusals = alone.filter(run => run.exit_code != 0)
    if refusals.is_empty() {
      expect together.exit_code == 0 and together.stderr == ""
      listed = alone[0].stdout + alone[1].stdout
      expect together.stdout.lines().sorted() == Set.of(listed.lines()).keys().sorted()
    } else {
      expect together.exit_code == 1 and together.stdout == "" and refusals.has(together)
    }
  })
}

table Name    | text: Str {
  two_folders | "a"
  in_capitals | "A"
  only_other  | "b"
  link        | "l"
  beside_link | "L"
  way_out     | "o"
  other_out   | "O"
  digit       | "1"
  dot         | "."
  dots        | ".."
  empty       | ""
}

table Ending | text: Str {
  everything | "**"
  names      | "*"
  one_file   | "F"
  not_upper  | "[!A-L]"
}

data Drawn { names: List<Name>, ending: Ending }
type FewDrawn = List<Drawn> where it.size <= 2

// A long path would be on no disk, so only the first few names are written.
fn Drawn.text(self) -> Text {
  @names.first_items(3).map(name => "{name.text}/").join("") + @ending.text
}

// Each `l` is a link to a folder inside, and each `o` is a link to one outside.
const maze = Tree {
  root: "/data/p",
  files: [
    "f", "a/f", "a/a/f", "a/B/f", "A/f", "A/A/f", "A/1/f", "B/f", "L/f", "L/a/f", "1/f", "1/A/f",
  ],
  links: [("l", "a"), ("A/l", "../1"), ("o", "../other"), ("A/o", "../../other")],
  outside: ["/data/other/f"],
}

fn run_in_maze(words: [Text]) -> CommandResult {
  run_command("/data/p " + shlex.join(words.map(word => word[..])))
}

fn every_spelling(base: Str) -> List<Text> {
  var spelled: List<Text> = [""]
  for char in base.chars {
    forms = Set.of([char.lower_ascii(), char.upper_ascii()]).keys()
    spelled = spelled.flat_map(start => forms.map(form => "{start}{form}"))
  }

  spelled
}

// The model runs the demo without the option, from each spelling of each base in turn.
fn check_ignoring_case(entries: [Text]) {
  selection = wildpath.parse_selection(entries, ignore_case: true)
  inclusions = entries.filter(entry => not entry.starts_with("!"))
  bases = wildpath.parse("\{{inclusions.join(",")}}").bases()
  searches = bases
    .filter(base => not selection.can_skip(base))
    .flat_map(base => every_spelling(base))
    .map(start => run_in_maze(["{start}**"]))

  run = run_in_maze(entries + ["--ignore-case"])
  if searches.any(search => search.exit_code != 0) {
    expect run.exit_code == 1 and run.stdout == "" and run.stderr != ""
    return
  }

  found = Set.of(searches.map(search => search.stdout).join("").lines())
  expect run.exit_code == 0 and run.stderr == ""
  expect run.stdout.lines().sorted()
    == found.keys().filter(path => selection.selects(path)).sorted()

  // Whatever the model says, no file is lost, and no refusal is hidden.
  plain = run_in_maze(entries)
  for path in plain.stdout.lines() {
    if selection.selects(path) { expect run.stdout.lines().has(path) }
  }

  if plain.exit_code != 0 {
    expect wildpath.parse_selection(entries).bases().any(base => selection.can_skip(base))
  }
}

test "ignoring case, any base of two names is searched in each spelling, or refused"
    with scenarios {
  first = each(Name.all)
  with_tree(maze, () => {
    for second in Name.all {
      check_ignoring_case([Drawn { names: [first, second], ending: :everything }.text()])
    }
  })
}

test "ignoring case, a drawn list loses no file and hides no refusal" (
  first: Drawn,
  exclusions: FewDrawn,
  later: FewDrawn,
) with scenarios {
  entries =
    [first.text()] + exclusions.map(drawn => "!{drawn.text()}") + later.map(drawn => drawn.text())
  with_tree(maze, () => check_ignoring_case(entries))
}

test "an absolute pattern inside the folder lists what the relative one does" (drawn: Drawn)
    with scenarios {
  // The folder may be given by a link, and then a pattern can begin with either of its paths.
  (root, top) = each(
    ("/data/p", "/data/p/"),
    ("/data/p/", "//data/./p//"),
    ("/data/Alias", "/data/p/"),
    ("/data/Alias", "/data/Alias/"),
  )
  option = each("", "--ignore-case")
  with_tree(maze, () => {
    file_details.make_symlink("p", "/data/Alias")
    relative = run_command("{option} {root} ./{drawn.text()}")
    stdout = relative.stdout.lines().map(path => "{top}{path}\n").join("")
    expect run_command("{option} {root} {top}./{drawn.text()}")
      == CommandResult { ..relative, stdout }
  })
}

// Side by side, some of these make valid UTF-8, including the characters that stand for bad bytes.
const name_parts: List<List<u8>> = [
  ['a'],
  ['A'],
  [' '],
  ['\n'],
  ['\r'],
  ['\\', 'n'],
  [0x1b],
  [0xc3],
  [0xa9],
  [0xff],
  [0xf4, 0x8f, 0xbb],
]

fn odd_name(picks: [u8]) -> List<u8> {
  ['n'] + picks.first_items(4).flat_map(pick => name_parts[Int(pick) % name_parts.size])
}

type OddFiles = List<(List<u8>, List<u8>)> where it.size <= 4

test "whatever the names, each line is the path of one selected file, or nothing is listed" (
  drawn: OddFiles,
) with scenarios {
  paths = drawn.map(((folder, name)) => concat([odd_name(folder), "/", odd_name(name)]))
  lists: List<List<Text>> = [["**"], ["**", "!*/n?"], ["na/*", "nA/*", "n\n/*"]]
  entries = each(lists)
  ignore_case = each(false, true)
  selection = wildpath.parse_selection(entries, ignore_case)
  selected = Set.of(paths).keys().filter(path => selection.selects(system.decode_file_name(path)))

  with_tree(raw_tree(paths + [copy "other/n".bytes]), () => {
    option = if ignore_case { "--ignore-case" } else { "" }
    demo = start_command("{option} project {shlex.join(entries.map(entry => entry[..]))} !other")
    exit_code = demo.wait_for_exit(1m)
    if selected.any(path => path.has('\n')) {
      expect exit_code == 1 and demo.stdout_bytes() == []
      expect demo.stderr().count("\n") == 1 and demo.stderr().contains(`\n`)
    } else {
      expect exit_code == 0
      expect demo.stdout_bytes().split('\n').map(line => copy line).sorted()
        == (selected + [[]]).sorted()
    }
  })
}
