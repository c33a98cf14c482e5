// Tests the demo's --ignore-case on examples.
import file_details
import server/scenarios { CommandResult, run_command }
import ./main { Tree, linked, many_names, too_many_bases, with_tree }

// `link` leads to `real`, and `out` leads to a folder outside.
const spellings = Tree {
  root: "/data/p",
  files: [
    "README.md", "real/r.txt", "src/a.c", "src/ui/b.c", "lib/l.c", "Photos/a.jpg", "PHOTOS/b.jpg",
  ],
  links: [("link", "real"), ("out", "../other")],
  outside: ["/data/other/o.c"],
}

fn in_any_case(entries: Str) -> CommandResult { run_command("--ignore-case /data/p {entries}") }

test "the demo ignores case only if it's asked to" with scenarios {
  photos = Tree {
    files: ["IMG_1.JPG", "Trip/b.jpg", "Trip/c.Jpg", "Trip/notes.txt", "Trip/Cache/d.jpg"],
  }

  with_tree(photos, () => {
    expect run_command("--ignore-case project **/*.jpg !**/cache")
      == CommandResult { stdout: "IMG_1.JPG\nTrip/b.jpg\nTrip/c.Jpg\n" }
    expect run_command("project **/*.jpg !**/cache")
      == CommandResult { stdout: "Trip/Cache/d.jpg\nTrip/b.jpg\n" }
  })
}

test "ignoring case, the demo finds every spelling of a folder, and enters no other"
    with scenarios {
  with_tree(Tree { files: ["SRC/a.c", "Src/UI/b.C", "docs/d.c", "src/ui/c.c"] }, () => {
    // A walk that tried to list this folder would fail.
    file_details.chmod("project/docs", 0)

    expect run_command("project sRc/**/*.c --ignore-case")
      == CommandResult { stdout: "SRC/a.c\nSrc/UI/b.C\nsrc/ui/c.c\n" }
    expect run_command("project --ignore-case ./src/ui/* ./SRC/UI/*")
      == CommandResult { stdout: "./Src/UI/b.C\n./src/ui/c.c\n" }
  })
}

test "ignoring case, the demo gets through the links, dots and empty names in a base"
    with scenarios {
  with_tree(spellings, () => {
    expect in_any_case("link/*") == CommandResult { stdout: "link/r.txt\n" }
    expect in_any_case("LINK/*") == CommandResult { stdout: "link/r.txt\n" }
    expect in_any_case(`{link,real}/*`) == CommandResult { stdout: "link/r.txt\nreal/r.txt\n" }
    expect in_any_case("SRC/./UI/*") == CommandResult { stdout: "src/./ui/b.c\n" }
    expect in_any_case("src//ui/*") == CommandResult { stdout: "src//ui/b.c\n" }
    expect in_any_case("*.md link/*") == CommandResult { stdout: "README.md\n" }
  })
}

test "ignoring case, the demo lists each path once, in the order of the disk's spellings"
    with scenarios {
  photos = CommandResult { stdout: "PHOTOS/b.jpg\nPhotos/a.jpg\n" }
  with_tree(spellings, () => {
    expect in_any_case("photos/**") == photos
    expect in_any_case("photos/** Photos/*") == photos
    expect in_any_case("src/** SRC/ui/*") == CommandResult { stdout: "src/a.c\nsrc/ui/b.c\n" }
    expect in_any_case("SRC/* lib/*") == CommandResult { stdout: "lib/l.c\nsrc/a.c\n" }
    expect in_any_case("gone/*") == CommandResult {}
  })
}

// [!L] matches l only while case matters.
test "ignoring case, the demo searches a base that's only excluded when case matters"
    with scenarios {
  with_tree(spellings, () => {
    expect run_command("/data/p lib/* link/* ![!L]*") == CommandResult {}
    expect in_any_case("lib/* link/* ![!L]*") == CommandResult { stdout: "lib/l.c\nlink/r.txt\n" }
  })
}

test "ignoring case, the demo warns of too many bases, and searches each spelling of the shared one"
    with scenarios {
  with_tree(spellings, () => {
    expect in_any_case("photos/\{{many_names}/,}*")
      == CommandResult { stdout: "PHOTOS/b.jpg\nPhotos/a.jpg\n", stderr: too_many_bases }
    expect in_any_case("LINK/\{{many_names}/,}*")
      == CommandResult { stdout: "link/r.txt\n", stderr: too_many_bases }
    expect in_any_case("OUT/{many_names}/*").exit_code == 1
    expect in_any_case("out/{many_names}/* !OUT") == CommandResult { stderr: too_many_bases }
  })
}

test "ignoring case, the demo fails as it does otherwise" with scenarios {
  (words, exit_code) = each(
    ("project *.c [a-Z]", 2),
    ("project !*.o", 2),
    ("project", 2),
    ("missing *", 1),
    ("project docs/* ../lib/*", 1),
    ("project /etc/*", 1),
  )
  with_tree(linked, () => {
    expect run_command("--ignore-case {words}").exit_code == exit_code
    expect run_command("--ignore-case {words}") == run_command(words)
  })
}

test "ignoring case, the demo refuses a base that leaves the folder, unless it can be skipped"
    with scenarios {
  with_tree(spellings, () => {
    for entries in ["src/../lib/*", "gone/../lib/*", "out/*", "out/gone/*", "src/* out/*"] {
      refusal = in_any_case(entries)
      expect refusal.exit_code == 1 and refusal.stdout == "" and refusal.stderr != ""
      expect refusal == run_command("/data/p {entries}")
    }

    expect in_any_case("OUT/*") == in_any_case("out/*")
    expect in_any_case("out/* lib/* !OUT") == CommandResult { stdout: "lib/l.c\n" }
  })
}

test "ignoring case, the demo fails if it can't list a folder that may hold another spelling"
    with scenarios {
  with_tree(Tree { files: ["closed/src/a.c", "closed/1/b.c"] }, () => {
    file_details.chmod("project/closed", 0o100)
    expect run_command("project closed/src/*") == CommandResult { stdout: "closed/src/a.c\n" }

    failed = run_command("--ignore-case project closed/src/*")
    expect failed.exit_code == 1 and failed.stdout == ""
    expect run_command("--ignore-case project closed/1/*")
      == CommandResult { stdout: "closed/1/b.c\n" }
  })
}

test "ignoring case, an absolute pattern has to spell just the folder's own path exactly"
    with scenarios {
  refusal = CommandResult { exit_code: 1, stderr: "error: it isn't inside the folder\n" }
  with_tree(spellings, () => {
    expect in_any_case("/data/p/src/*") == CommandResult { stdout: "/data/p/src/a.c\n" }
    expect in_any_case("/data/p/SRC/*.C") == CommandResult { stdout: "/data/p/src/a.c\n" }
    expect in_any_case("/data/P/src/*") == refusal
    expect in_any_case("/etc/*") == refusal
  })
}
