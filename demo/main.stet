// A program that uses the package. It starts in each of the selection's bases, and enters only the
// folders that can't be skipped. README.md shows this code, for others to copy.
import cli
import io
import system
import wildpath { Selection }

type Entries = List<Text> where it.size > 0

// Lists the files in a folder that the entries select. Each entry is a pattern to include, or a !
// and a pattern to exclude. The last one that applies to a file decides.
data Options {
  folder: cli.File,
  entries: Entries,
  ignore_case: Bool,  // count A to Z as the same as a to z
}

Options is cli.Cli { folder as "FOLDER", entries as "ENTRY" }

fn main() -> u8 {
  options = cli.read<Options>("demo") catch e { return cli.report(e) }
  selection = wildpath.parse_selection(options.entries, options.ignore_case) catch e {
    return io.report(2, "demo: {e}")
  }

  root = options.folder.path()
  if io.stat(root)?.kind != :folder { return io.report(1, "demo: {root} isn't a folder") }
  starts = if options.ignore_case {
    // The selection's own bases stop before a letter, so take them whole, as they're written.
    written = wildpath.parse_selection(options.entries.filter(entry => not entry.starts_with("!")))
    spellings_of(root, bases_of(written).filter(base => not selection.can_skip(base)))
  } else {
    bases_of(selection)
  }

  // Nothing is printed until every walk has ended, so a base that's refused leaves no partial list.
  // When case is ignored, two walks can come to the same path.
  paths = Set.of(starts.flat_map(start => selected_below(root, start, selection)))
  print_list(paths.into_list())
}

// Prints one path on each line, and returns the exit code.
fn print_list(paths: [Text]) -> u8 {
  // What follows a line feed would be read as another path, which could be anywhere.
  if paths.first_where(path => path.has('\n')) is some(path) {
    shown = system.unquoted_line(path.replace("\n", `\n`))
    return io.report(1, "demo: a selected path holds a line feed: {shown}")
  }

  // A name that isn't UTF-8 has escapes in its text, so printing that would name another file.
  for path in paths { Stdout.write(system.raw_name_bytes("{path}\n")) }
  0
}

fn bases_of(selection: Selection) -> List<Text> {
  selection.bases() catch e {
    Log.line("demo: files may be missed, since {e}")
    base = selection.base()
    if selection.can_skip(base) { [] } else { [base] }
  }
}

// A pattern is free to lead out of the root by /, .. or a link, so this fails if it does.
fn folder_at(root: Path, base: Str) -> Path? {
  path = if base.is_empty() { root } else { root.resolve_inside(base) }
  if io.stat(path)?.kind == :folder { path } else { none }
}

fn selected_below(root: Path, base: Str, selection: Selection) -> List<Text> {
  start = folder_at(root, base) else return []
  var paths = List<Text>()
  for entry in io.walk(start, enter: folder => not selection.can_skip(base + folder)) {
    path = base + entry.name
    if entry.stat.kind is :file and selection.selects(path) { paths.push(path) }
  }

  paths
}

// A folder's names, grouped by their lower case.
type Listing = Map<Text, List<Text>>

// Returns each way that the disk spells the bases, in order. It lists no folder twice.
fn spellings_of(root: Path, bases: [Text]) -> List<Text> {
  var found = Set<Text>(), listings = Map<Text, Listing>()
  for base in bases {
    _ = folder_at(root, base)  // This refuses the base as it's written, even if it's missing.
    var folders: List<Text> = [""]
    names = base.split('/').list()
    for name in names[..names.size - 1] {
      folders = folders.flat_map(folder => {
        names_like(root, folder, name, edit listings).map(spelled => "{folder}{spelled}/")
      })
    }

    found.extend(folders)
  }

  found.keys().sorted()
}

fn names_like(root: Path, folder: Str, name: Str, edit listings: Map<Text, Listing>) -> List<Text> {
  // No folder lists `.` or the empty name, but a name without letters has only one spelling.
  if not name.bytes.any(byte => byte.is_letter()) { return [name] }

  if not listings.has(folder) {
    // An absolute base begins above the root, and that part has to be spelled exactly.
    inside = folder_at(root, folder) catch system.OutsideError.absolute_outside { return [name] }
    path = inside else return []
    listings[folder] = io.list_names(path).group_by(listed => listed.lower_ascii())
  }

  // Some disks open a name that they don't list, such as Été for été.
  listings[folder].get(name.lower_ascii()) else [name]
}
