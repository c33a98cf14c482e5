import server/scenarios { CommandResult, run_command }

fn with_project(scene: fn()) {
  names = ["a.png", "docs/b.png", "src/c.png", "src/main.c", "src/ui/d.svg"]
  paths: List<Text> = names.map(name => "project/{name}")
  scenarios.run(main, autostart: false, files: paths.map(path => (path[..], ""[..])), scene)
}

test "the demo lists the files that match" with scenarios {
  with_project(() => {
    expect run_command(`project src/**/*.{png,svg}`)
      == CommandResult { stdout: "src/c.png\nsrc/ui/d.svg\n" }
    expect run_command("project */*.png") == CommandResult { stdout: "docs/b.png\nsrc/c.png\n" }
    expect run_command("project missing/*") == CommandResult {}
    expect run_command("project src/main.c/*") == CommandResult {}
  })
}

test "the demo refuses a bad pattern, and one that leaves the folder" with scenarios {
  with_project(() => {
    expect run_command("project src/[ab")
      == CommandResult { exit_code: 2, stderr: "demo: unclosed [ at position 4\n" }
    expect run_command("project/src ../docs/*").exit_code == 1
  })
}

test "the demo fails if the folder isn't there" with scenarios {
  with_project(() => {
    expect run_command("projcet *.png")
      == CommandResult { exit_code: 1, stderr: "demo: projcet isn't a folder\n" }
  })
}

test "whatever the pattern, the demo succeeds just if it was given a folder" with scenarios {
  folders = ["project", "project/", "project/src/ui"]
  others = ["missing", "project/missing", "project/a.png", "project/a.png/below"]
  folder = each(folders[..] + others)
  pattern = each("**", "a.png", "src/*", "missing/*", `{src,docs}/*`)
  with_project(() => {
    expect run_command("{folder} {pattern}").exit_code == if folders.has(folder) { 0 } else { 1 }
  })
}
