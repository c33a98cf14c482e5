// Tests the demo's arguments and what it lists, and holds the helpers that the files beside it
// share.
import file_details
import system
import server/scenarios { CommandResult, run_command }

// What's on the simulated disk. The files and links are named from the root.
pub data Tree {
  root: Text = "project",
  files: List<Text>,
  links: List<(Text, Text)> = [],  // Each is a link's name and its target.
  outside: List<Text> = [],        // These are the whole paths of files that aren't in the root.
}

pub fn with_tree(tree: Tree, scene: fn()) {
  paths = tree.files.map(name => "{tree.root}/{name}") + tree.outside
  scenarios.run(main, autostart: false, files: paths.map(path => (path[..], ""[..])), () => {
    for (name, target) in tree.links {
      file_details.make_symlink(system.any_path(target), system.any_path("{tree.root}/{name}"))
    }

    scene()
  })
}

// A tree whose names needn't be UTF-8.
pub fn raw_tree(paths: [List<u8>]) -> Tree {
  Tree { files: paths.map(path => system.decode_file_name(path)) }
}

// `link` leads to `real`, and `out` leads out of the project.
pub const linked = Tree {
  files: ["top.md", "src/a.c", "src/ui/u.c", "docs/b.md", "real/r.txt"],
  links: [("link", "real"), ("out", "../lib")],
  outside: ["lib/l.c"],
}

// This spells 1,024 names, which as folders make too many bases.
pub const many_names = `{a,b}`.repeat(10)

pub const too_many_bases =
  "demo: files may be missed, since the pattern has more than 1000 different bases\n"

const pictures = Tree { files: ["a.png", "docs/b.png", "src/c.png", "src/main.c", "src/ui/d.svg"] }
const built = Tree { files: ["a.c", "build/docs/a.html", "build/docs/draft.html", "build/obj/a.o"] }

test "the demo lists the files that match" with scenarios {
  with_tree(pictures, () => {
    expect run_command(`project src/**/*.{png,svg}`)
      == CommandResult { stdout: "src/c.png\nsrc/ui/d.svg\n" }
    expect run_command("project */*.png") == CommandResult { stdout: "docs/b.png\nsrc/c.png\n" }
    expect run_command("project missing/*") == CommandResult {}
    expect run_command("project src/main.c/*") == CommandResult {}
  })
}

test "the demo lists what a list selects, and enters no folder that can be skipped" with scenarios {
  with_tree(built, () => {
    // A walk that tried to list this folder would fail.
    file_details.chmod("project/build/obj", 0)
    expect run_command("project **").exit_code == 1

    expect run_command("project ** !build/** build/docs/*.html !**/draft*")
      == CommandResult { stdout: "a.c\nbuild/docs/a.html\n" }
    expect run_command("project build/obj/* !build") == CommandResult {}
  })
}

test "the demo refuses a bad pattern, and one that leaves the folder" with scenarios {
  with_tree(pictures, () => {
    expect run_command("project src/[ab")
      == CommandResult { exit_code: 2, stderr: "demo: entry 0: unclosed [ at position 4\n" }
    expect run_command("project/src ../docs/*").exit_code == 1
  })
}

test "the demo needs an entry, and prints only the error if one is faulty" with scenarios {
  comes_first = "demo: entry 0: an exclusion comes first, at position 0\n"
  with_tree(built, () => {
    expect run_command("project *.c !src/[ab [z-a]")
      == CommandResult { exit_code: 2, stderr: "demo: entry 1: unclosed [ at position 5\n" }
    expect run_command("project !*.o **") == CommandResult { exit_code: 2, stderr: comes_first }
    expect run_command("project ![a") == CommandResult { exit_code: 2, stderr: comes_first }
    expect run_command("project").exit_code == 2
  })
}

test "the demo fails if the folder isn't there" with scenarios {
  with_tree(pictures, () => {
    expect run_command("projcet *.png")
      == CommandResult { exit_code: 1, stderr: "demo: projcet isn't a folder\n" }
  })
}

test "whatever the pattern, the demo succeeds just if it was given a folder" with scenarios {
  folders = ["project", "project/", "project/src/ui"]
  others = ["missing", "project/missing", "project/a.png", "project/a.png/below"]
  folder = each(folders[..] + others)
  pattern = each("**", "a.png", "src/*", "missing/*", `{src,docs}/*`)
  with_tree(pictures, () => {
    expect run_command("{folder} {pattern}").exit_code == if folders.has(folder) { 0 } else { 1 }
  })
}
