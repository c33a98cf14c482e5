// Tests where the demo starts to walk, and which bases it refuses.
import server/scenarios { CommandResult, run_command }
import ./main { linked, many_names, too_many_bases, with_tree }

test "the demo lists the files of alternatives with different roots" with scenarios {
  with_tree(linked, () => {
    expect run_command(`project {./src,docs}/*`)
      == CommandResult { stdout: "./src/a.c\ndocs/b.md\n" }
    expect run_command(`project {link,gone,docs,./src}/*`)
      == CommandResult { stdout: "./src/a.c\ndocs/b.md\nlink/r.txt\n" }
  })
}

test "the demo prints only an error if an alternative leaves the folder" with scenarios {
  with_tree(linked, () => {
    expect run_command(`project {../lib,src}/*`)
      == CommandResult { exit_code: 1, stderr: "error: it has .. as one of its parts\n" }
    expect run_command(`project {./src,/etc}/*`)
      == CommandResult { exit_code: 1, stderr: "error: it isn't inside the folder\n" }
  })
}

test "the demo treats the bases of a list as it does a pattern's" with scenarios {
  with_tree(linked, () => {
    expect run_command("project link/* gone/* docs/* ./src/* docs/*.md")
      == CommandResult { stdout: "./src/a.c\ndocs/b.md\nlink/r.txt\n" }
    expect run_command("project *.md link/*") == CommandResult { stdout: "top.md\n" }
    expect run_command("project docs/* ../lib/*")
      == CommandResult { exit_code: 1, stderr: "error: it has .. as one of its parts\n" }
    expect run_command("project docs/* ../lib/* !../lib") == CommandResult { stdout: "docs/b.md\n" }
  })
}

test "a walk follows no link below its base, and comes to no dots after a wildcard" with scenarios {
  with_tree(linked, () => {
    expect run_command(`project {*.md,link/*}`) == CommandResult { stdout: "top.md\n" }
    expect run_command(`project */{.,..}/*`) == CommandResult {}
  })
}

test "with too many bases, the demo warns, and walks from the one that they share" with scenarios {
  with_tree(linked, () => {
    expect run_command("project \{{many_names},./src,docs}/*")
      == CommandResult { stdout: "docs/b.md\n", stderr: too_many_bases }
    expect run_command("project link/\{{many_names}/,}*")
      == CommandResult { stdout: "link/r.txt\n", stderr: too_many_bases }
    expect run_command("project ../{many_names}/*").exit_code == 1
  })
}

test "with too many bases, a list is walked from the one they share, unless that can be skipped"
    with scenarios {
  with_tree(linked, () => {
    expect run_command("project link/{many_names}/* link/*")
      == CommandResult { stdout: "link/r.txt\n", stderr: too_many_bases }
    expect run_command("project out/{many_names}/*").exit_code == 1
    expect run_command("project out/{many_names}/* !out")
      == CommandResult { stderr: too_many_bases }
  })
}
