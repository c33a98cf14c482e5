// A program that uses the package. It starts in the pattern's base, and enters only the folders
// that could hold a match.
import cli
import io
import wildpath { Pattern }

// Lists the files in a folder that match a pattern.
data Options { folder: cli.File, pattern: Text }

Options is cli.Cli { folder as "FOLDER", pattern as "PATTERN" }

fn print_matches(root: Path, pattern: Pattern) {
  base = pattern.base()

  // A pattern is free to begin with / or .., so it's up to the walker to refuse those.
  start = if base.is_empty() { root } else { root.resolve_inside(base) }
  if io.stat(start)?.kind != :folder { return }

  for entry in io.walk(start, enter: folder => not pattern.can_skip(base + folder)) {
    path = base + entry.name
    if entry.stat.kind is :file and pattern.matches(path) { Console.print(path) }
  }
}

fn main() -> u8 {
  options = cli.read<Options>("demo") catch e { return cli.report(e) }
  pattern = wildpath.parse(options.pattern) catch e { return io.report(2, "demo: {e}") }
  root = options.folder.path()
  if io.stat(root)?.kind != :folder { return io.report(1, "demo: {root} isn't a folder") }
  print_matches(root, pattern)
  0
}
