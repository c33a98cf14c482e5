# Notes

## Open questions
- **Should a base be kept if it's a symbolic link below another base?** `{*.md,link/*}` has only the
  base "", as the rule for leaving one out asks, so the demo misses the files in `link` and exits
  with 0. README.md gives this limit. To close it, a walker would need the bases that are left out.

## Rules that must always hold
1. A single star never matches a separator. Nor does `?` or a class.
2. A folder that I'm told to skip never contains a matching path.
3. Every matching path begins with `base()`. If `bases()` succeeds, every matching path begins with
   one of them, and a walk down from them reaches each alternative's own base exactly once.
4. Escaping any name gives a pattern that matches that name, and no other.
5. Braces match just what their alternatives would, written out one by one with no stars joined. No
   pattern makes a match take longer than in proportion to the pattern's length times the path's, or
   finding the base or the bases take longer than in proportion to the pattern's length.
6. An unclosed bracket or a backward range is reported at its position, and never guessed at. A class
   that isn't negated counts as unclosed if an unescaped slash is written in it.

## Other rules
- Two stars cross folders even inside a name, so `src/**.png` matches `src/ui/a.png`.
- Segments are private, so callers see only a Pattern's methods.
- `a/**` matches what's below `a`, and not `a` itself. `a{,/**}` matches both.
- A final slash is an ordinary character, so `build/` matches only the path `build/`.
- A wildcard can match an empty name, so `a/*` matches `a/`, and `**/a` matches `/x/a`.
- Three or more stars in a row mean the same as two. Stars with a brace between them aren't joined,
  so `*{*,a}` stays inside a name.
- A character is one Unicode code point, and text isn't normalized. Named classes hold only ASCII.
- In a class, a `]` that comes first and a `-` that comes first or last are ordinary members.
- A `]` or `}` that closes nothing, a comma outside braces and a leading `!` are ordinary characters.
- Braces need no comma, and have no ranges: `{a}` matches `a`, and `{1..3}` matches `1..3`.
- A final backslash and an unknown class name are mistakes too.
- One mistake is reported, the first that's found from the left. So one inside a class comes before
  that class's missing `]`, as in `[z-a` and `[a/z-a]`. A range's position is that of its first
  character. An unclosed brace is reported only if there's no other mistake, and if several are open,
  it's the first.
- A class name is `[:`, any ASCII letters and `:]`. Anything less, as in `[[:a]`, is ordinary members.
  A name can't end a range, so the range in `[z-[:alpha:]]` ends at the second `[`, and is backward.
- `[[=a=]]`, `[[:^digit:]]` and `[0-[:digit:]]` are read as an ordinary class and then a `]`.
- `base()` stops at the first wildcard or class, even one such as `[a]`, or where alternatives
  differ. For a pattern that's just a path, it's that path's folder. Past its first 64 characters,
  it may also stop after alternatives that differ only in length, as in `{,a/}a/a/…`, to save time.
- `can_skip` takes a folder with or without its final slash, and never skips "", "." or "./". The
  root, "/", is a folder like any other, and isn't "" with a final slash.
- `build/` doesn't skip the folder "build", since the path `build/` counts as being below it.
- An alternative has its own base even if nothing can match it, as in `a/[\/]`.
- The demo walks the bases in order, and passes over one that's missing or isn't a folder. At the
  first that it refuses or can't walk, it reports that, lists nothing and exits with 1.
- The demo lists a file once for each spelling that it comes to, so twice for `{src,./src}/*`.
- If `bases()` fails, the demo warns on standard error that files may be missed, and walks from
  `base()`. The warning doesn't change its exit code.
