# wildpath
A Stet package for patterns such as `src/**/*.{png,svg}`, and for lists of them that include and
exclude files. It matches paths, and tells a directory walker where to start and which folders to
skip. It never touches the disk itself.

Add it with `stet add DIR local/wildpath`, where DIR is this folder.

```stet
import local/wildpath

fn main() {
  // Backticks make a raw string, in which braces and backslashes are ordinary characters.
  pictures = wildpath.parse(`src/**/*.{png,svg}`)
  Console.print("{pictures.matches("src/ui/logo.svg")}")  // true
  Console.print("{pictures.bases()}")                     // ["src/"]
  Console.print("{pictures.can_skip("docs")}")            // true
  Console.print(wildpath.escape("pages/[id].ts"))         // pages/\[id\].ts

  _ = wildpath.parse("*.[z-a]") catch e {
    Console.print("{e}")  // backward character range at position 3
  }
}
```

| Call | What it does |
|-|-|
| `parse(text, ignore_case: false)` | Returns a Pattern, or fails with a ParseError, which has a `problem` and a `position`. Positions count characters from 0. |
| `pattern.matches(path)` | Says whether the whole path matches. |
| `pattern.bases()` | Returns every folder where a search should start, each with a final slash, or "" for the top. Fails with TooManyBases if there are more than 1,000. |
| `pattern.base()` | Returns one folder that every match begins with, with a final slash, or "" if there's none. |
| `pattern.can_skip(folder)` | Says that nothing below the folder can match. The folder itself still may. |
| `escape(name)` | Returns a pattern that matches only that name or path. It's safe as an entry too, since a leading `!` gets a backslash. |

## Selections
A selection is a list of entries, numbered from 0. One that begins with `!` is an exclusion, and the
rest of it is its pattern. Any other is an inclusion. Nothing is trimmed. So
`["**", "!build/**", "build/docs/*.html"]` is everything but what's in `build`, except for its pages.

- An inclusion applies to a path that it matches. So `src` selects nothing in that folder, and
  `src/**` selects all of it.
- An exclusion applies if it matches the path or one of its folders, with or without the final slash.
  A folder whose last name is empty, `.` or `..` doesn't count, so `!**/.*` spares `../lib/a.c`.
- The last entry that applies decides. If none does, the path isn't selected.

| Call | What it does |
|-|-|
| `parse_selection(entries, ignore_case: false)` | Returns a Selection, or fails at the first faulty entry with an EntryError. That has the `entry`'s number, a `position` that counts any `!`, and a `problem`, which is `:in_pattern(problem)`, or `:exclusion_first` if entry 0 is an exclusion. The empty list selects nothing. |
| `selection.selects(path)` | Says whether the path is selected. |
| `selection.deciding_entry(path)` | Returns the number of the entry that decides, or none. |
| `selection.can_skip(folder)` | Says that each inclusion would skip the folder alone, or has a later exclusion that matches it or a folder above it. Nothing below it is then selected. |
| `selection.bases()` | Returns the bases that the inclusions would have as alternatives of one pattern, less those that can be skipped. Fails with TooManyBases as that pattern would. |
| `selection.base()` | Returns the deepest folder that the inclusions' `base()`s share, to fall back on if `bases()` fails. |

**An entry that's just a path adds next to nothing to the time for each file or folder,** so a list can
be a whole manifest. That goes for inclusions and exclusions, escaped or not, and with case ignored or
not. Pass each name through `escape`, since an entry with a wildcard, a class or braces is tried on its
own. Those take time in proportion to their total length times the path's, at worst. `bases` also
decides each base as a folder, so it can take 20 seconds for 100,000 such entries in 1,000 folders.

## Ignoring case
Case matters unless you pass `ignore_case: true` to `parse` or `parse_selection`. For a selection, that
covers every entry, inclusions and exclusions alike. So
`parse_selection(["**/*.jpg", "!**/cache"], ignore_case: true)` selects `IMG_1.JPG`, but not
`Cache/d.jpg`.

- Each of `A` to `Z` counts as the same as its partner in `a` to `z`, anywhere in the pattern or the
  path, even after a backslash or in an escaped name.
- **No other character has a partner,** so `é` and `É` still differ.
- A class matches a letter if it lists the letter or its partner, singly, in a range or by a class
  name. A negated class matches a letter only if it lists neither.
- The same texts are mistakes, at the same positions. So `[a-Z]` is still a backward range, and
  `[[:UPPER:]]` an unknown class name.
- **A base stops before the first letter,** as it does before a class, since the disk may spell that
  letter either way. So `src/**` has the base "", and `../2027/Trip/*` has "../2027/". `can_skip` keeps
  the walk out of the other folders.

**Don't walk from those shorter bases.** A walk's limit, which is described below, would then begin at
the first letter, and `link/*` would find nothing if `link` is a symbolic link. Start from the bases as
they're written, as the walker below does.

## Writing a walker
Walk down from each of the `bases()`, enter a folder unless you `can_skip` it, and keep the files that
are selected. Spell each path with its base in front. A pattern is walked in the same way.

**When case is ignored,** find where to start like this:
1. Parse the inclusions again, with case mattering, and take their `bases()`. Leave the exclusions out,
   since one such as `![!A]*` excludes more when case matters.
2. Drop each base that the selection which ignores case `can_skip`.
3. Refuse a base that leads out of your root as it's written, even if the disk doesn't have it.
4. Look the base up on the disk a name at a time, following links, and keep every spelling of each name.
   Fail if a folder on the way can't be listed, since it may hold another spelling.
   **In an absolute pattern, the part that names the root itself has to be spelled exactly.** So in
   `/data/p`, `/data/p/SRC/*` finds `/data/p/src/a.c`, but `/data/P/src/*` is refused.
5. Walk from each spelling, unless you have to refuse it. Two walks can overlap, so keep each path once.

**When you print the list,** write each path's own bytes, which `system.raw_name_bytes` gives. In the
text of a name that isn't UTF-8, each bad byte is one private-use character. That's the text to match,
but printing it names a file that doesn't exist. And print nothing if a selected path holds a line feed,
since whatever reads the list would take the rest of it for another path, such as `/etc/passwd`.

This is demo/main.stet, which does all of that. The package's tests run it.

```stet
import cli
import io
import system
import local/wildpath { Selection, TooManyBases }

type Entries = List<Text> where it.size > 0

// Lists the files in a folder that the entries select. Each entry is a pattern to include, or a !
// and a pattern to exclude. The last one that applies to a file decides.
data Options {
  folder: cli.File,
  entries: Entries,
  ignore_case: Bool,  // count A to Z as the same as a to z
}

Options is cli.Cli { folder as "FOLDER", entries as "ENTRY" }

fn main() -> u8 {
  options = cli.read<Options>("demo") catch e { return cli.report(e) }
  selection = wildpath.parse_selection(options.entries, options.ignore_case) catch e {
    return io.report(2, "demo: {e}")
  }

  root = options.folder.path()
  if io.stat(root)?.kind != :folder { return io.report(1, "demo: {root} isn't a folder") }

  // Nothing is printed until every walk has ended, so a base that's refused leaves no partial list.
  paths = if options.ignore_case {
    search_in_any_case(root, options.entries, selection)
  } else {
    bases = selection.bases() catch e { warn_and_fall_back(selection, e) }
    walk_from_each(root, bases, selection)
  }

  print_list(paths)
}

// When case is ignored, the selection's own bases stop before a letter, and a walk from those would
// miss the files behind a link. So this starts from the bases as they're written.
fn search_in_any_case(root: Path, entries: [Text], selection: Selection) -> List<Text> {
  // 1. Take the inclusions' bases with case mattering. The exclusions are left out, since one such
  //    as ![!A]* excludes more when case matters.
  inclusions = wildpath.parse_selection(entries.filter(entry => not entry.starts_with("!")))
  bases = inclusions.bases() catch e { warn_and_fall_back(inclusions, e) }

  var starts = Set<Text>(), listings = Listings()
  for base in bases {
    // 2. Drop a base that can be skipped when case is ignored.
    if selection.can_skip(base) { continue }

    // 3. Refuse a base that leads out of the root as it's written, even if it's missing.
    _ = folder_at(root, base)

    // 4. Find each way that the disk spells it.
    starts.extend(spellings_of(root, base, edit listings))
  }

  // 5. Walk from each spelling, unless that has to be refused.
  walk_from_each(root, starts.keys().sorted(), selection)
}

// Returns the one base that the inclusions share, unless it can be skipped.
fn warn_and_fall_back(selection: Selection, reason: TooManyBases) -> List<Text> {
  Log.line("demo: files may be missed, since {reason}")
  base = selection.base()
  if selection.can_skip(base) { [] } else { [base] }
}

// Returns each selected path once, although two walks can come to it when case is ignored. A Set
// keeps the order in which paths are first added, and the list's order rests on that.
fn walk_from_each(root: Path, bases: [Text], selection: Selection) -> List<Text> {
  Set.of(bases.flat_map(base => selected_below(root, base, selection))).into_list()
}

fn selected_below(root: Path, base: Str, selection: Selection) -> List<Text> {
  start = folder_at(root, base) else return []
  var paths = List<Text>()
  for entry in io.walk(start, enter: folder => not selection.can_skip(base + folder)) {
    path = base + entry.name
    if entry.stat.kind is :file and selection.selects(path) { paths.push(path) }
  }

  paths
}

// A pattern is free to lead out of the root by /, .. or a link, so this fails if it does.
fn folder_at(root: Path, base: Str) -> Path? {
  path = if base.is_empty() { root } else { root.resolve_inside(base) }
  if io.stat(path)?.kind == :folder { path } else { none }
}

// The names in each folder that has been listed, grouped by their lower case.
type Listings = Map<Text, Map<Text, List<Text>>>

// What's known of how a folder spells a name.
type Lookup =
  | listed(List<Text>)
  | no_letters  // The name has one spelling. That covers `.` and "", which no folder lists.
  | above_root  // An absolute base begins above the root, and has to spell that part exactly.
  | not_listed  // Some disks still open such a name, as Été for été.
  | no_folder   // The folder itself is missing, or isn't a folder.

// Follows the base a name at a time, through links, and keeps every spelling of each name.
fn spellings_of(root: Path, base: Str, edit listings: Listings) -> List<Text> {
  var folders: List<Text> = [""]
  names = base.split('/').list()
  for name in names[..names.size - 1] {
    folders = folders.flat_map(folder => match look_up(root, folder, name, edit listings) {
      :listed(spellings) => spellings.map(spelled => "{folder}{spelled}/")
      :no_letters | :above_root | :not_listed => ["{folder}{name}/"]
      :no_folder => []
    })
  }

  folders
}

// Lists no folder twice. It fails if it can't list one, since that may hold another spelling.
fn look_up(root: Path, folder: Str, name: Str, edit listings: Listings) -> Lookup {
  if not name.bytes.any(byte => byte.is_letter()) { return :no_letters }

  if not listings.has(folder) {
    inside = folder_at(root, folder) catch system.OutsideError.absolute_outside {
      return :above_root
    }

    path = inside else return :no_folder
    listings[folder] = io.list_names(path).group_by(listed => listed.lower_ascii())
  }

  :listed(listings[folder].get(name.lower_ascii()) else return :not_listed)
}

// Prints one path on each line, and returns the exit code.
fn print_list(paths: [Text]) -> u8 {
  // What follows a line feed would be read as another path, which could be anywhere.
  if paths.first_where(path => path.has('\n')) is some(path) {
    shown = system.unquoted_line(path.replace("\n", `\n`))
    return io.report(1, "demo: a selected path holds a line feed: {shown}")
  }

  // A name that isn't UTF-8 has escapes in its text, so printing that would name another file.
  for path in paths { Stdout.write(system.raw_name_bytes("{path}\n")) }
  0
}
```

To try it from this folder:

    stet build demo/main.stet -o tmp/demo
    tmp/demo . 'core/**/m*.{stet,tests}' '!core/proofs'
    tmp/demo --ignore-case . '*.MD'

A walk from `base()` can miss files: the base of `{/etc,../lib,./src}/*` is empty, and going down from
the top comes to none of those.

Each alternative's own base is what it spells before its first wildcard or class, or letter if case is
ignored, up to the last slash. `bases()` lists those once each, in code point order. It leaves one out
if a walk from another reaches it, which means that it begins with the other, and none of its further
names is empty, `.` or `..`. So `{*.md,docs/*,../lib/*}` has the bases "" and "../lib/". If there are
more than 1,000 before any is left out, it fails, though the pattern still matches.

A walk has a limit. **It doesn't follow a symbolic link below its base, and never comes to a `.` or
`..` after a wildcard.** So if `link` is a link to a folder, `{link,docs}/*` finds its files, but
`*/*` and `{*.md,link/*}` don't, since their only base is "". And `*/../a` finds nothing. **A selection
has the same limit,** since a base below another is left out even if it's a link. The list `link/*`,
`docs/*` finds the files in `link`, but the list `*.md`, `link/*` doesn't. For the walker above, that's
the same whether or not case is ignored.

## Patterns
| Write | To match |
|-|-|
| `*` | Any characters within a name, or none |
| `**` | Any characters, across folders. At the start of a name, `**/` can also match no folders, so `a/**/b` matches `a/b` |
| `?` | One character, other than `/` |
| `[a-z_]`, `[[:digit:]]` | One of these characters, but never `/` |
| `[!a-z]` or `[^a-z]` | One character that isn't listed, other than `/` |
| `{png,svg}` | Any of the alternatives, which may be empty, nested, or hold slashes and wildcards |
| `\*` | The character after the backslash, even in a class |

Paths are compared as they're spelled, with `/` as the only separator. Case matters by default,
wildcards match names that begin with a dot, and `.` and `..` are ordinary names. So `src/**` doesn't
match `./src/a`, but does match `src/../secret`: resolve a path first if a match grants access to it.

A class with an unescaped `/` written in it is reported as an unclosed `[`, unless it's negated. That
catches `src/[ab/*.[ch]`, and leaves `[^/]`, `[\/]` and `[+-9]` valid. These still go unnoticed:
- A forgotten `]` with another `]` before the next unescaped slash, as in `src/[ab*.[ch]`.
- A negated class's forgotten `]` with another anywhere after it, as in `src/[!ab/*.[ch]`.
- A forgotten `[`, as in `src/ab]/*.c`.

An escaped name can be a part of a larger pattern, though not of a class. Between two stars, put it
in braces, as in `*{NAME}*`, or an empty name would leave `**`, which crosses folders.

A match takes about 2 µs for an ordinary pattern and path. There's no limit on either's size, and
the time can grow with the product of the two, so set your own limit if strangers supply them.
`base` and `bases` take time in proportion to the pattern's length. `bases` may pass over it once for
each base, so a hostile pattern of 100 KB can take a few seconds and a few hundred megabytes.

`can_skip` enters a folder if a path that's spelled below it could match, even one that no disk
holds, such as `a//b`. It also enters the top. `base` stops at any class, so for `[a]/b` it's empty,
and it may stop early after a long run such as `{,a/}{,a/}…`.

## What's proved
Each of these holds whether or not case is ignored, unless it says otherwise. They're about how paths
are spelled, and not about a disk. So they don't say that a walk finds every file that's selected: it
can miss some, as "Writing a walker" describes.

For a pattern:
- **Only two stars cross folders.** A single star, a `?` and a class never match a separator. If a
  pattern has no `**`, a path that matches it has no more slashes than the pattern does.
- **A folder that can be skipped holds no path that matches.** Its final slash makes no difference,
  and "", "." and "./" are never skipped.
- **Apart from those three, every folder is skipped unless a path below it could match.** The folder's
  own path with a final slash counts as below it.
- **Every path that matches begins with `base()`.** That is empty or ends with a slash, and has
  every folder that the pattern spells out before its first wildcard, class or brace, or letter if
  case is ignored.
- **When `bases()` succeeds, every path that matches begins with one of them.** Each is the own base
  of an alternative, with the braces written out, and they're in order, with no repeats. Each
  alternative's own base is reached from exactly one of them.
- **`bases()` fails just if the alternatives have more than 1,000 different bases.**
- **An escaped name always parses, and matches that name and no other.** If case is ignored, it
  matches just that name with any of its letters swapped for their partners.
- **Braces match just what their alternatives would, written out.** This goes from the pattern's
  text, as core/grammar.stet reads it, to the answer, as core/expansion.stet defines it. Stars
  are read before braces are written out, so `*{*,a}` has two single stars and no `**`.
- **Matching doesn't expand braces.** A pattern has at most two segments for each byte of its text,
  and after each character of a path, the matcher holds at most two states for each segment and two
  for the end.
- **`parse` refuses just the patterns that core/grammar.stet does,** with the same mistake and position.
  These are proved too, and would catch a slip in that grammar:
  - A `[` with no `]` after it is always refused, and so is a `{` with no `}` or `]` after it, unless
    a backslash comes just before.
  - So is a `[` with a `/` before the next `]`, unless a backslash comes just before either, or
    there's a `[!` or `[^` at or before that `[`.
  - If a backward range such as `z-a` comes straight after the first `[`, and there's no backslash
    up to its end, that range is reported.
  - A reported position holds what the mistake names: a `[`, a `{`, a `[:`, a final backslash, or a
    range whose ends are the wrong way round.

For a selection:
- **The last entry that applies decides,** and a path is selected just if that's an inclusion. This
  goes from the entries' text to the answer, as core/selecting.stet defines it, and covers the quick
  way that plain paths are looked up.
- **`parse_selection` fails just if an entry is faulty,** and reports the first, with its mistake and
  its position as written.
- **Adding an exclusion never selects more, and adding an inclusion never selects less,** wherever in
  the list it goes.
- **An escaped name, as the only entry, selects just what it matches as a pattern.**
- **A folder that a selection skips holds no selected path.** It skips just the folders that the table
  above says, with or without a final slash, but never "", "." or "./".
- **Every selected path begins with the selection's `base()`, and with one of its `bases()`** if that
  succeeds. Each of those is the own base of an inclusion's alternative and can't be skipped, and
  they're in order, with no repeats. Each own base is reached from exactly one of them, unless an own
  base that can be skipped reaches it.
- **A selection's `bases()` fails just if its inclusions have more than 1,000 different bases.**

That skipping and bases lose no selected path is proved from the entries' text. Exactly which folders
are skipped and which bases are listed or counted is proved from the parsed entries, and only tested
from their text.

For both:
- **When case is ignored, swapping letters of a path for their partners never changes** whether it
  matches, whether it's selected, or which entry decides. The rules for letters and classes are part
  of core/expansion.stet's definition of matching.
- **No pattern, list or path causes a panic,** and every call ends.

## What's only tested
- That the grammar and the definitions of matching and of bases say what this page does. Generated
  patterns are compared with models that expand every brace, and simple ones with Stet's glob library.
  Mistakes are planted among valid parts, to see that the right one is named.
- That the definition of a selection says what this page does. Generated lists are compared with a
  model that matches each folder afresh, and their bases with those of the inclusions in braces.
- That the definition of ignoring case says what this page does. Each ASCII character is tried against
  every other, and classes against the same class when case matters. The models ignore case too.
- That case matters by default, and that when it's ignored, swapping a folder's letters doesn't change
  whether it's skipped.
- That a selection's `base` is the deepest folder that its inclusions share, and the errors' messages.
- Which characters a named class such as `[:digit:]` holds, since the grammar shares that table.
- That `base` also has the folders that alternatives share, as in `{src/a,src/b}/*`.
- That an escaped name can be an alternative in braces.
- The demo, on a simulated disk. For pairs of roots in braces, it lists just what it does for each
  alone, or refuses the pair. When it ignores case, drawn lists find just what it finds without the
  option from each spelling of their bases, and no file is lost or refusal hidden. Drawn absolute
  patterns list what the relative ones do. With names of drawn bytes, each line is the path of one
  selected file, or else nothing is listed.
- The time that each call takes, and so that `bases` doesn't expand the braces. test/growth.stet
  checks, on hostile kinds of pattern, that it grows only in proportion to the pattern's or the list's
  length, and to the path's, and that plain paths add no time for each file. test/large.stet runs large
  inputs with limits on their time, and test/manifest.sh runs the demo on 100,000 real files.
