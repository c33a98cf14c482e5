# Notes

## Open questions
- **What do two stars mean inside a name, as in `src/**.png`?** SPEC.md says that two stars cross
  folders, so here they always do, as in rsync and Java. Bash and git would read them as one star.
- **Should `./a`, `a//b` and `a/../b` be tidied before they're compared?** They aren't, in patterns
  or in paths, since an escaped name would then match other names too.
- **Should wildcards leave out hidden names?** They don't, since a backup would silently lose files.
- **Where does a search start if alternatives have different roots,** as in `{/etc,src}/*` or
  `{../lib,src}/*`? SPEC.md asks for one folder, so the base is empty. A walker that only goes down
  from the current folder won't come to `/etc` or `../lib`, and leaves out their files with no error.
  So does the demo with `{./src,docs}/*` and, for a symbolic link, `{link,docs}/*`, though it lists
  `./src/*` and `link/*`. The alternatives are to give several bases, or to refuse mixed roots.
- **Should `build/` skip the folder "build"?** It doesn't, since the path `build/` counts as being
  below it. So `*/` has a walker read each top folder for nothing. If those were skipped, a walker
  would have to match a folder's own name before it asks whether to skip it.
- **Must the base always be the deepest one?** It isn't for a long run such as `{,a/}{,a/}…`, where
  it stops early so that a hostile pattern can't stall a walker. An exact base needs harder code.
- **Should callers see the segments?** SPEC.md gives them no use for those, so they're private. A
  segment is one piece of a pattern, such as a character, a class or a star, and not all that's
  between two slashes, since braces may hold slashes.

## Rules that must always hold
1. A single star never matches a separator. Nor does `?` or a class.
2. A folder that I'm told to skip never contains a matching path.
3. Every matching path begins with the folder where I'm told to start.
4. Escaping any name gives a pattern that matches that name, and no other.
5. Braces match just what their alternatives would, written out one by one with no stars joined. No
   pattern makes a match take longer than in proportion to the pattern's length times the path's, or
   finding the base take longer than in proportion to the pattern's length.
6. An unclosed bracket or a backward range is reported at its position, and never guessed at. A class
   that isn't negated counts as unclosed if an unescaped slash is written in it.

## Other rules
- `a/**` matches what's below `a`, and not `a` itself. `a{,/**}` matches both.
- A final slash is an ordinary character, so `build/` matches only the path `build/`.
- A wildcard can match an empty name, so `a/*` matches `a/`, and `**/a` matches `/x/a`.
- Three or more stars in a row mean the same as two. Stars with a brace between them aren't joined,
  so `*{*,a}` stays inside a name.
- A character is one Unicode code point, and text isn't normalized. Named classes hold only ASCII.
- In a class, a `]` that comes first and a `-` that comes first or last are ordinary members.
- A `]` or `}` that closes nothing, a comma outside braces and a leading `!` are ordinary characters.
- Braces need no comma, and have no ranges: `{a}` matches `a`, and `{1..3}` matches `1..3`.
- A final backslash and an unknown class name are mistakes too.
- One mistake is reported, the first that's found from the left. So one inside a class comes before
  that class's missing `]`, as in `[z-a` and `[a/z-a]`. A range's position is that of its first
  character. An unclosed brace is reported only if there's no other mistake, and if several are open,
  it's the first.
- A class name is `[:`, any ASCII letters and `:]`. Anything less, as in `[[:a]`, is ordinary members.
  A name can't end a range, so the range in `[z-[:alpha:]]` ends at the second `[`, and is backward.
- `[[=a=]]`, `[[:^digit:]]` and `[0-[:digit:]]` are read as an ordinary class and then a `]`.
- The base stops at the first wildcard or class, even one such as `[a]`, or where alternatives
  differ. For a pattern that's just a path, it's that path's folder. Past its first 64 characters,
  it may also stop after alternatives that differ only in length, as in `{,a/}a/a/…`, to save time.
- `can_skip` takes a folder with or without its final slash, and never skips "", "." or "./". The
  root, "/", is a folder like any other, and isn't "" with a final slash.
