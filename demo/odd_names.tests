// Tests the demo on examples of names that aren't UTF-8, or that hold a line feed.
import codec
import server/scenarios { CommandResult, run_command, start_command }
import ./main { Tree, raw_tree, with_tree }

// A CommandResult holds text, in which a byte that isn't UTF-8 looks the same as its escape.
fn printed_bytes(words: Str) -> List<u8> {
  demo = start_command(words)
  expect demo.wait_for_exit(1m) == 0
  demo.stdout_bytes()
}

fn as_lines(paths: [List<u8>]) -> List<u8> { paths.flat_map(path => concat([path, "\n"])) }

test "the demo prints the bytes of a name that isn't UTF-8" with scenarios {
  paths = ["636166e92e6a7067", "64ff2f612e6a7067", "71f48fbba92e6a7067"][..].map(
    hex => codec.from_hex(hex) else panic("it isn't hexadecimal")
  )
  option = each("", "--ignore-case")
  with_tree(raw_tree(paths), () => {
    expect printed_bytes("{option} project **/*.jpg") == as_lines(paths)
    expect printed_bytes("{option} project caf?.jpg") == as_lines(paths[..1])
  })
}

test "the demo lists nothing if a selected path holds a line feed" with scenarios {
  stderr = `demo: a selected path holds a line feed: x\n/etc/passwd` + "\n"
  option = each("", "--ignore-case")
  with_tree(Tree { files: ["a.txt", "x\n/etc/passwd"] }, () => {
    expect run_command("{option} project **") == CommandResult { exit_code: 1, stderr }
    expect run_command("{option} project **/passwd") == CommandResult { exit_code: 1, stderr }
    expect run_command("{option} project *.txt") == CommandResult { stdout: "a.txt\n" }
    expect run_command("{option} project ** !x?") == CommandResult { stdout: "a.txt\n" }
  })
}
