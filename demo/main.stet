// A program that uses the package. It starts in each of the selection's bases, and enters only the
// folders that can't be skipped. To copy it, change the last import to `local/wildpath`.
import cli
import io
import system
import wildpath { Selection, TooManyBases }

type Entries = List<Text> where it.size > 0

// Lists the files in a folder that the entries select. Each entry is a pattern to include, or a !
// and a pattern to exclude. The last one that applies to a file decides.
data Options {
  folder: cli.File,
  entries: Entries,
  ignore_case: Bool,  // count A to Z as the same as a to z
}

Options is cli.Cli { folder as "FOLDER", entries as "ENTRY" }

fn main() -> u8 {
  options = cli.read<Options>("demo") catch e { return cli.report(e) }
  selection = wildpath.parse_selection(options.entries, options.ignore_case) catch e {
    return io.report(2, "demo: {e}")
  }

  root = options.folder.path()
  if io.stat(root)?.kind != :folder { return io.report(1, "demo: {root} isn't a folder") }

  // Nothing is printed until every walk has ended, so a base that's refused leaves no partial list.
  paths = if options.ignore_case {
    search_in_any_case(root, options.entries, selection)
  } else {
    bases = selection.bases() catch e { warn_and_fall_back(selection, e) }
    walk_from_each(root, bases, selection)
  }

  print_list(paths)
}

// When case is ignored, the selection's own bases stop before a letter, and a walk from those would
// miss the files behind a link. So this starts from the bases as they're written.
fn search_in_any_case(root: Path, entries: [Text], selection: Selection) -> List<Text> {
  // 1. Take the inclusions' bases with case mattering. The exclusions are left out, since one such
  //    as ![!A]* excludes more when case matters.
  inclusions = wildpath.parse_selection(entries.filter(entry => not entry.starts_with("!")))
  bases = inclusions.bases() catch e { warn_and_fall_back(inclusions, e) }

  var starts = Set<Text>(), listings = Listings()
  for base in bases {
    // 2. Drop a base that can be skipped when case is ignored.
    if selection.can_skip(base) { continue }

    // 3. Refuse a base that leads out of the root as it's written, even if it's missing.
    _ = folder_at(root, base)

    // 4. Find each way that the disk spells it.
    starts.extend(spellings_of(root, base, edit listings))
  }

  // 5. Walk from each spelling, unless that has to be refused.
  walk_from_each(root, starts.keys().sorted(), selection)
}

// Returns the one base that the inclusions share, unless it can be skipped.
fn warn_and_fall_back(selection: Selection, reason: TooManyBases) -> List<Text> {
  Log.line("demo: files may be missed, since {reason}")
  base = selection.base()
  if selection.can_skip(base) { [] } else { [base] }
}

// Returns each selected path once, although two walks can come to it when case is ignored. A Set
// keeps the order in which paths are first added, and the list's order rests on that.
fn walk_from_each(root: Path, bases: [Text], selection: Selection) -> List<Text> {
  Set.of(bases.flat_map(base => selected_below(root, base, selection))).into_list()
}

fn selected_below(root: Path, base: Str, selection: Selection) -> List<Text> {
  start = folder_at(root, base) else return []
  var paths = List<Text>()
  for entry in io.walk(start, enter: folder => not selection.can_skip(base + folder)) {
    path = base + entry.name
    if entry.stat.kind is :file and selection.selects(path) { paths.push(path) }
  }

  paths
}

// A pattern is free to lead out of the root by /, .. or a link, so this fails if it does.
fn folder_at(root: Path, base: Str) -> Path? {
  path = if base.is_empty() { root } else { root.resolve_inside(base) }
  if io.stat(path)?.kind == :folder { path } else { none }
}

// The names in each folder that has been listed, grouped by their lower case.
type Listings = Map<Text, Map<Text, List<Text>>>

// What's known of how a folder spells a name.
type Lookup =
  | listed(List<Text>)
  | no_letters  // The name has one spelling. That covers `.` and "", which no folder lists.
  | above_root  // An absolute base begins above the root, and has to spell that part exactly.
  | not_listed  // Some disks still open such a name, as Été for été.
  | no_folder   // The folder itself is missing, or isn't a folder.

// Follows the base a name at a time, through links, and keeps every spelling of each name.
fn spellings_of(root: Path, base: Str, edit listings: Listings) -> List<Text> {
  var folders: List<Text> = [""]
  names = base.split('/').list()
  for name in names[..names.size - 1] {
    folders = folders.flat_map(folder => match look_up(root, folder, name, edit listings) {
      :listed(spellings) => spellings.map(spelled => "{folder}{spelled}/")
      :no_letters | :above_root | :not_listed => ["{folder}{name}/"]
      :no_folder => []
    })
  }

  folders
}

// Lists no folder twice. It fails if it can't list one, since that may hold another spelling.
fn look_up(root: Path, folder: Str, name: Str, edit listings: Listings) -> Lookup {
  if not name.bytes.any(byte => byte.is_letter()) { return :no_letters }

  if not listings.has(folder) {
    inside = folder_at(root, folder) catch system.OutsideError.absolute_outside {
      return :above_root
    }

    path = inside else return :no_folder
    listings[folder] = io.list_names(path).group_by(listed => listed.lower_ascii())
  }

  :listed(listings[folder].get(name.lower_ascii()) else return :not_listed)
}

// Prints one path on each line, and returns the exit code.
fn print_list(paths: [Text]) -> u8 {
  // What follows a line feed would be read as another path, which could be anywhere.
  if paths.first_where(path => path.has('\n')) is some(path) {
    shown = system.unquoted_line(path.replace("\n", `\n`))
    return io.report(1, "demo: a selected path holds a line feed: {shown}")
  }

  // A name that isn't UTF-8 has escapes in its text, so printing that would name another file.
  for path in paths { Stdout.write(system.raw_name_bytes("{path}\n")) }
  0
}
