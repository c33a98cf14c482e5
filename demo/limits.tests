// Tests the limits that README.md gives, which are the same whether or not case is ignored.
import server/scenarios { CommandResult, run_command }
import ./main { Tree, too_many_bases, with_tree }

// `b.c` leads to a file, `back` leaves the folder and returns, and `dead` leads nowhere.
const odd_links = Tree {
  root: "/data/p",
  files: ["top.md", "src/a.c", ".git/config", "build/x.o"],
  links: [("b.c", "src/a.c"), ("back", "../p/src"), ("dead", "gone")],
}

// Runs the demo with and without --ignore-case, which has to make no difference.
fn run_both_ways(words: Str) -> CommandResult {
  run = run_command(words)
  expect run_command("--ignore-case {words}") == run
  run
}

test "a link to a file is never listed, and a link to nothing is passed over" with scenarios {
  with_tree(odd_links, () => {
    for pattern in ["b.c", "*.c", "dead/*"] {
      expect run_both_ways("/data/p {pattern}") == CommandResult {}
    }
  })
}

test "an exclusion has to be spelled as the paths are" with scenarios {
  everything = CommandResult { stdout: ".git/config\nbuild/x.o\nsrc/a.c\ntop.md\n" }
  with_tree(odd_links, () => {
    expect run_both_ways("/data/p ./** !.git")
      == CommandResult { stdout: "./.git/config\n./build/x.o\n./src/a.c\n./top.md\n" }
    expect run_both_ways("/data/p ** !./src") == everything
    expect run_both_ways("/data/p ** !/src") == everything
  })
}

test "with an absolute inclusion, an exclusion applies to the folders above the root"
    with scenarios {
  with_tree(Tree { root: "/data/.config/q", files: ["f"] }, () => {
    expect run_both_ways("/data/.config/q ** !**/.*") == CommandResult { stdout: "f\n" }
    expect run_both_ways("/data/.config/q /data/.config/q/** !**/.*") == CommandResult {}
  })
}

test "a stray comma in an exclusion excludes every folder" with scenarios {
  with_tree(odd_links, () => {
    expect run_both_ways(`/data/p ** !**/{build,dist,}`) == CommandResult { stdout: "top.md\n" }
  })
}

test "a link whose target leaves the folder is refused, even if it comes back" with scenarios {
  with_tree(odd_links, () => {
    for entries in ["back/*", "src/* back/*"] {
      refusal = run_both_ways("/data/p {entries}")
      expect refusal.exit_code == 1
        and refusal.stdout == ""
        and refusal.stderr.starts_with("error: ")
    }
  })
}

test "plain paths can be in 1,000 folders, and the demo warns of one more" with scenarios {
  entries = "src/a.c " + List.filled_by(999, n => "d{n + 1}/f").join(" ")
  with_tree(odd_links, () => {
    expect run_both_ways("/data/p {entries}") == CommandResult { stdout: "src/a.c\n" }
    expect run_both_ways("/data/p {entries} d1000/f")
      == CommandResult { stdout: "src/a.c\n", stderr: too_many_bases }
  })
}
