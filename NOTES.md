# Notes

## Rules that must always hold
1. A single star never matches a separator. Nor does `?` or a class.
2. A folder that can be skipped never contains a path that the pattern matches or the selection selects.
3. Every such path begins with `base()`, and with one of the `bases()` if that call succeeds. A walk
   down from a pattern's bases reaches each alternative's own base exactly once.
4. Escaping any name gives a pattern that matches that name and no other, and that selects just the
   same as a list's only entry. If case is ignored, the name's letters may be swapped for their partners.
5. Braces match just what their alternatives would, written out one by one with no stars joined.
6. An unclosed bracket or a backward range is reported at its position, and never guessed at. A class
   that isn't negated counts as unclosed if an unescaped slash is written in it.
7. The last entry that applies to a path decides. Adding an exclusion never selects more, and adding
   an inclusion never selects less.
8. Deciding a path or a folder takes time that's at most in proportion to the pattern's or the list's
   total length times the path's, however deep the path is. An entry that's just a path, escaped or
   not, adds next to nothing to that. Finding a pattern's base or bases takes time that's at most in
   proportion to its length. A selection also decides each of its bases as a folder.
9. Case matters unless a caller asks to ignore it, and the choice costs other callers no time. When
   it's ignored, swapping letters of a path for their partners never changes whether it matches,
   whether it's selected, or which entry decides. The rules above hold then too.
10. Ignoring case never loses a file that the demo lists without it and that's still selected, unless
    the run fails. It never hides the refusal of a folder that can't be skipped.
11. Each line of the demo's list is, byte for byte, the path of one selected file.

## Other rules
These are the ones that neither SPEC.md nor README.md gives.

### Patterns
- Segments are private, so callers see only a Pattern's methods.
- `a/**` matches what's below `a`, and not `a` itself. `a{,/**}` matches both.
- A final slash is an ordinary character, so `build/` matches only the path `build/`.
- A wildcard can match an empty name, so `a/*` matches `a/`, and `**/a` matches `/x/a`.
- Three or more stars in a row mean the same as two.
- A character is one Unicode code point, and text isn't normalized. Named classes hold only ASCII.
- In a class, a `]` that comes first and a `-` that comes first or last are ordinary members.
- A class name is `[:`, any ASCII letters and `:]`. Anything less, as in `[[:a]`, is ordinary members.
  A name can't end a range, so the range in `[z-[:alpha:]]` ends at the second `[`, and is backward.
  `[[=a=]]`, `[[:^digit:]]` and `[0-[:digit:]]` are read as an ordinary class and then a `]`.
- A `]` or `}` that closes nothing, a comma outside braces and a pattern's leading `!` are ordinary
  characters. `escape` puts a backslash before a `!` only if it begins the name.
- Braces need no comma, and have no ranges: `{a}` matches `a`, and `{1..3}` matches `1..3`.
- An escaped name can be a part of a larger pattern, though not of a class. Between two stars it needs
  braces, as in `*{NAME}*`, or an empty name would leave `**`.
- When case is ignored, a letter has its partner even after a backslash. A class matches a letter if it
  lists the letter or its partner, singly, in a range or by name, and a negated class if it lists neither.

### Selections
- Entries aren't trimmed, and the empty list selects nothing.
- An entry that's just `!` is an exclusion with the empty pattern, which applies only to the path "".

### Mistakes
- A final backslash and an unknown class name are mistakes too.
- One mistake is reported, the first that's found from the left. So one inside a class comes before
  that class's missing `]`, as in `[z-a` and `[a/z-a]`. A range's position is that of its first
  character. An unclosed brace is reported only if there's no other mistake, and if several are open,
  it's the first.
- An EntryError's position counts the entry's `!`. Its problem is `:in_pattern(problem)`, or
  `:exclusion_first` if entry 0 is an exclusion, which is reported ahead of any other mistake.
- A range and a class name are judged as they're written, so `[a-Z]` and `[[:UPPER:]]` are mistakes even
  when case is ignored.
- `[^/]`, `[\/]` and `[+-9]` are valid. A forgotten `]` goes unnoticed if another comes before the next
  unescaped slash, or for a negated class, anywhere after it. So does a forgotten `[`.

### Bases and skipping
- An alternative's own base is what it spells before its first wildcard or class, or letter if case is
  ignored, up to the last slash. It has one even if nothing can match it, as in `a/[\/]`.
- `bases()` lists those once each, in code point order. It leaves one out if a walk from another reaches
  it, which means that it begins with the other, and none of its further names is empty, `.` or `..`.
- A selection's bases are those that its inclusions would have as alternatives of one pattern, less those
  that it skips. Its `base()` is the deepest folder that the inclusions' `base()`s share.
- The limit of 1,000 counts the different own bases before any is left out or skipped. A pattern or a
  list that has more can still match and select.
- A pattern's `base()` ends with a slash or is empty. It stops at the first wildcard or class, even one
  such as `[a]`, or where alternatives differ. For a pattern that's just a path, it's that path's folder.
  Past its first 64 characters, it may also stop after alternatives that differ only in length, as in
  `{,a/}a/a/…`, to save time.
- `can_skip` takes a folder with or without its final slash. The root, "/", is a folder like any other,
  and isn't "" with a final slash.
- Any path that's spelled below a folder counts, even `a//b`, which no disk holds. So does the folder's
  own path with a final slash, so the pattern `build/` doesn't skip "build".

### The demo
- It takes one or more entries. For a faulty one it prints only the error, and exits with 2.
- It walks the bases in order, and passes over one that's missing or isn't a folder. At the first
  that it refuses or can't walk, it reports that, lists nothing and exits with 1.
- It prints each path as it's spelled on the disk. It lists a file once for each spelling that it
  comes to, so twice for `{src,./src}/*`, but never twice in the same spelling.
- If `bases()` fails, it warns on standard error that files may be missed, and walks from the
  selection's `base()`, unless that can be skipped. The warning doesn't change its exit code. With
  `--ignore-case`, both go by the bases as they're written, and it walks every spelling of that folder.
- With `--ignore-case`, it takes the bases that the inclusions have when case matters, and leaves out just
  those that can be skipped when it's ignored. It refuses one if that would be refused as it's written,
  even if it's missing, or in any spelling that the disk has.
- To find those spellings, it follows links, and lists each folder in which a base has a name with a
  letter. It fails if it can't. The part of an absolute base that names the root has to be spelled
  exactly, so in `/data/p`, `/data/p/SRC/*` finds `/data/p/src/a.c`, but `/data/P/src/*` is refused.
- If a path that it would print holds a line feed, it exits with 1. It names the first such path on one
  line of standard error, with `\n` for each line feed and other control characters escaped. A
  carriage return is printed in the list as it is.
- A byte that isn't UTF-8 is one character, in a name or an entry. So is each byte of the private-use
  characters that Stet keeps for such bytes, U+10FE80 to U+10FEFF.
