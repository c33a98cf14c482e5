// A program that uses the package. It starts in each of the pattern's bases, and enters only the
// folders that could hold a match.
import cli
import io
import wildpath { Pattern }

// Lists the files in a folder that match a pattern.
data Options { folder: cli.File, pattern: Text }

Options is cli.Cli { folder as "FOLDER", pattern as "PATTERN" }

fn matches_below(root: Path, base: Str, pattern: Pattern) -> List<Text> {
  // A pattern is free to begin with / or .., so it's up to the walker to refuse those.
  start = if base.is_empty() { root } else { root.resolve_inside(base) }
  if io.stat(start)?.kind != :folder { return [] }

  var paths = List<Text>()
  for entry in io.walk(start, enter: folder => not pattern.can_skip(base + folder)) {
    path = base + entry.name
    if entry.stat.kind is :file and pattern.matches(path) { paths.push(path) }
  }

  paths
}

fn print_matches(root: Path, pattern: Pattern) {
  bases: List<Text> = pattern.bases() catch e {
    Log.line("demo: files may be missed, since {e}")
    [pattern.base()]
  }

  // Nothing is printed until every walk has ended, so a base that's refused leaves no partial list.
  paths = bases.flat_map(base => matches_below(root, base, pattern))
  for path in paths { Console.print(path) }
}

fn main() -> u8 {
  options = cli.read<Options>("demo") catch e { return cli.report(e) }
  pattern = wildpath.parse(options.pattern) catch e { return io.report(2, "demo: {e}") }
  root = options.folder.path()
  if io.stat(root)?.kind != :folder { return io.report(1, "demo: {root} isn't a folder") }
  print_matches(root, pattern)
  0
}
