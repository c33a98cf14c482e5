// A program that uses the package. It starts in each of the selection's bases, and enters only the
// folders that can't be skipped.
import cli
import io
import wildpath { Selection }

type Entries = List<Text> where it.size > 0

// Lists the files in a folder that the entries select. Each entry is a pattern to include, or a !
// and a pattern to exclude. The last one that applies to a file decides.
data Options {
  folder: cli.File,
  entries: Entries,
  ignore_case: Bool,  // count A to Z as the same as a to z
}

Options is cli.Cli { folder as "FOLDER", entries as "ENTRY" }

fn selected_below(root: Path, base: Str, selection: Selection) -> List<Text> {
  // A pattern is free to begin with / or .., so it's up to the walker to refuse those.
  start = if base.is_empty() { root } else { root.resolve_inside(base) }
  if io.stat(start)?.kind != :folder { return [] }

  var paths = List<Text>()
  for entry in io.walk(start, enter: folder => not selection.can_skip(base + folder)) {
    path = base + entry.name
    if entry.stat.kind is :file and selection.selects(path) { paths.push(path) }
  }

  paths
}

fn print_selected(root: Path, selection: Selection) {
  bases: List<Text> = selection.bases() catch e {
    Log.line("demo: files may be missed, since {e}")
    base = selection.base()
    if selection.can_skip(base) { [] } else { [base] }
  }

  // Nothing is printed until every walk has ended, so a base that's refused leaves no partial list.
  paths = bases.flat_map(base => selected_below(root, base, selection))
  for path in paths { Console.print(path) }
}

fn main() -> u8 {
  options = cli.read<Options>("demo") catch e { return cli.report(e) }
  selection = wildpath.parse_selection(options.entries, options.ignore_case) catch e {
    return io.report(2, "demo: {e}")
  }

  root = options.folder.path()
  if io.stat(root)?.kind != :folder { return io.report(1, "demo: {root} isn't a folder") }
  print_selected(root, selection)
  0
}
