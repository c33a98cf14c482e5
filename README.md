# wildpath
wildpath is a Stet package for programs that let people choose files with patterns such as
`src/**/*.{png,svg}`, as test runners and backup tools do. It matches paths against one pattern, or
against a list that includes and excludes files. It also tells a directory walker where to start and
which folders to skip. It never touches the disk itself.

## Getting started
In your project, run `stet add DIR local/wildpath`, where DIR is this folder. Then put this program in
src/main.stet, and start it with `stet run`.

```stet
import local/wildpath

fn main() {
  // Backticks make a raw string, in which braces and backslashes are ordinary characters.
  pictures = wildpath.parse(`src/**/*.{png,svg}`)
  Console.print("the logo matches: {pictures.matches("src/ui/logo.svg")}")

  // An entry that begins with ! excludes, and the last entry that applies decides.
  sources = wildpath.parse_selection([`{src,lib}/**/*.c`, "!**/old"])
  Console.print("start in: {sources.bases()}")
  Console.print("skip src/old: {sources.can_skip("src/old")}")
  for path in ["src/main.c", "src/old/main.c", "lib/notes.txt"] {
    if sources.selects(path) { Console.print("selected: {path}") }
  }

  _ = wildpath.parse("*.[z-a]") catch e { Console.print("mistake: {e}") }
}
```

It prints these lines.

```text
the logo matches: true
start in: ["lib/", "src/"]
skip src/old: true
selected: src/main.c
mistake: backward character range at position 3
```

## Patterns
| Write | To match |
|-|-|
| `*` | Any characters within a name, or none |
| `**` | Any characters, across folders. At the start of a name, `**/` can also match no folders, so `a/**/b` matches `a/b` |
| `?` | One character, other than `/` |
| `[a-z_]`, `[[:digit:]]` | One character of this class, but never `/` |
| `[!a-z]` or `[^a-z]` | One character that isn't listed, other than `/` |
| `{png,svg}` | Any of the alternatives, which may be empty, nested, or hold slashes and wildcards |
| `\*` | The character after the backslash, even in a class |

A pattern has to match the whole path, as it's spelled, with `/` as the only separator. Wildcards match
names that begin with a dot, and `.` and `..` are ordinary names. So `src/**` doesn't match `./src/a`,
but does match `src/../secret`. **Resolve a path first if a match grants access to it.**

## Selections
A selection is a list of entries, numbered from 0. One that begins with `!` is an exclusion, and any
other is an inclusion. The first entry can't be an exclusion.

- An inclusion applies to a path that it matches. So `src` selects nothing in that folder, and `src/**`
  selects all of it.
- An exclusion applies if it matches the path or one of its folders, with or without the final slash.
  A folder whose last name is empty, `.` or `..` doesn't count, so `!**/.*` spares `../lib/a.c`.
- The last entry that applies decides. If none does, the path isn't selected.

So `["**", "!build/**", "build/docs/*.html"]` leaves out everything in `build` except its pages.

## The calls
| Call | What it does |
|-|-|
| `parse(text, ignore_case: false)` | Returns a Pattern, or fails with a ParseError, which has a `problem` and a `position`. Positions count characters from 0. |
| `parse_selection(entries, ignore_case: false)` | Returns a Selection, or fails at the first faulty entry with an EntryError, which also has the `entry`'s number. |
| `escape(name)` | Returns a pattern or an entry that matches only that name or path. |
| `pattern.matches(path)` | Says whether the path matches. |
| `selection.selects(path)` | Says whether the path is selected. |
| `selection.deciding_entry(path)` | Returns the number of the entry that decides, or none. |

A pattern and a selection both have these calls for a walker.

| Call | What it does |
|-|-|
| `bases()` | Returns the fixed folders that the matching paths begin with, each with a final slash, or "" for the top. Fails with TooManyBases if there are more than 1,000. |
| `can_skip(folder)` | Says that nothing below the folder can match. The folder itself still may. |
| `base()` | Returns one folder that every match begins with, or "". A walk from it can miss files, as for `{./src,docs}/*`, so use it only if `bases()` fails. |

## Finding files on a disk
When case matters, walk down from each of the `bases()`, enter a folder unless you `can_skip` it, and
keep the files that are selected. Spell each path with its base in front.

**Copy [demo/main.stet](demo/main.stet) for your walker.** It also refuses a base that leads out of its
root folder, and prints each path's own bytes, even if they aren't UTF-8. It prints nothing if a selected
path holds a line feed, since a reader would take that for two paths. You can try it from this folder:

    stet build demo/main.stet -o tmp/demo
    tmp/demo . 'core/**/m*.stet' '!core/proofs'
    tmp/demo --ignore-case . '*.MD'

## Ignoring case
Case matters unless you pass `ignore_case: true`, which for a selection covers every entry. Each of `A`
to `Z` then counts as the same as its partner in `a` to `z`. No other character has a partner, so `é` and
`É` still differ.

**Don't walk from `bases()` when case is ignored.** A base then stops before the first letter, so
`link/*` has the base "", and would find nothing if `link` is a symbolic link. Start from the bases as
they're written, in each spelling that the disk has. The demo's `search_in_any_case` shows the five steps.

## Limits
- **A walk follows no symbolic link below its base.** If `link` leads to a folder, `link/*` finds its
  files. But `*/*` doesn't, and nor does the list `*.md`, `link/*`, since their only base is "". Nor does
  a walk come to a `.` or `..` after a wildcard, so `*/../a` finds nothing.
- **A link to a file is never listed** by the demo, even by its exact name.
- **An exclusion has to be spelled as the paths are.** `!.git` doesn't exclude `./.git/config`, and
  neither `!./src` nor `!/src` excludes `src/a.c`.
- **With an absolute inclusion, an exclusion also applies to the folders above the root.** So the list
  `/data/.config/q/**`, `!**/.*` selects nothing.
- **A stray comma, as in `!**/{build,dist,}`, excludes every folder,** since it adds the alternative `**/`.
- **The demo refuses some bases that stay inside its folder.** It refuses a base with `..`, an absolute
  one that doesn't spell the folder as it's given or as it really is, and a link whose target leaves the
  folder, even if it comes back.
- **A forgotten bracket can go unnoticed.** `src/[ab/*.[ch]` is reported, because of the slash in its
  class. But `{*.[ch,*.[ab]}` is read as one alternative with one class.

## Time and memory
A match takes a microsecond or two for an ordinary pattern and path. At worst, the time grows with the
pattern's or the list's length times the path's. An entry with no wildcard, class or braces adds next to
nothing, so a list can be a whole manifest if you pass each name through `escape`.

**The package doesn't limit sizes, so limit the time and memory yourself if strangers supply patterns.**
`bases()` costs the most. These figures are from one run, and others have taken up to twice as long.

| Text | Size | As a pattern | As a selection's only entry | Memory |
|-|-|-|-|-|
| `{,a}` 999 times, then `b/*` | 4 KB | 0.04 s | 5 s | 13 MB |
| `{,a}` 999 times, then `{`, `b,` 8,000 times and `b}/*` | 20 KB | 0.2 s | 35 s | 120 MB |
| The same with `b,` 47,900 times | 100 KB | 2.5 s | 4 minutes | 1,000 MB |

They aren't upper limits. A selection also decides each of its bases as a folder, so its time can grow
with the square of an entry's length. An entry of 8 KB with 900 long bases and many `**` took 34 seconds.
A list of 100,000 entries with wildcards, in 1,000 folders, took 22 seconds.

## What's proved
These hold whether or not case is ignored. They're about how paths are spelled, so they don't say that a
walk finds every selected file on a disk.

- **A pattern matches just what its alternatives would with the braces written out,** as
  core/grammar.stet and core/expansion.stet define that. Yet the matcher doesn't write them out: it holds
  at most about four states for each byte of the pattern.
- **A single star, a `?` and a class never match a slash.** Without `**`, a matching path has no more
  slashes than the pattern.
- **The last entry that applies decides,** as core/selecting.stet defines that. Adding an exclusion
  anywhere never selects more, and adding an inclusion never selects less.
- **A folder that can be skipped holds no path that matches or is selected.** The top, which is "", "."
  or "./", is never skipped. A pattern skips every other folder that has no match below it. A selection
  skips one just if each inclusion would, or has a later exclusion that matches it or a folder above it.
- **Every such path begins with `base()`, and with one of the `bases()`** if that call succeeds. The bases
  are in order, and walks from them reach each alternative's fixed folder exactly once, apart from what
  a selection skips. The call fails just if there are more than 1,000 different such folders.
- **An escaped name always parses, and matches or selects that name alone,** apart from its case if that's
  ignored.
- **Parsing refuses just what the grammar does, with the same mistake and position,** and a selection
  reports its first faulty entry. The position holds what the mistake names. proved.stet also has laws
  on unclosed brackets and backward ranges, which would catch a slip in the grammar.
- **When case is ignored, swapping a path's letters for their partners never changes** whether it matches,
  whether it's selected, or which entry decides.
- **No pattern, list or path causes a panic,** and every call ends.

## What's only tested
- Tests check that those definitions say what this page does. They compare generated patterns and lists
  with slow models, and simple patterns with Stet's glob library.
- Exactly which folders a selection skips, and which bases it lists or counts, is proved from its parsed
  entries, and only tested from their text.
- It's only tested that `base()` goes as deep as the alternatives or the inclusions allow, that case
  matters by default, that a folder is skipped alike in any case when that's ignored, and that an escaped
  name can be an alternative in braces. So are the named classes' members and the errors' messages.
- The demo is only tested, mostly on a simulated disk. A test also runs the example above.
- Time is only tested. The scripts in test/ check how it grows on hostile input, and run the demo on
  100,000 real files. No test checks memory or the figures above.

[NOTES.md](NOTES.md) has the finer rules.
