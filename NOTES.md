# Notes

## Open questions
- Does "no slower" cover `parse_selection` itself? It now indexes each plain path, which makes it
  slower by 0.1 to 0.5 µs for each such entry, once. I took that as the price of a quick list. To
  spare callers who decide only a path or two, indexing would have to be a call of its own.

## Rules that must always hold
1. A single star never matches a separator. Nor does `?` or a class.
2. A folder that I'm told to skip never contains a matching path.
3. Every matching path begins with `base()`. If `bases()` succeeds, every matching path begins with
   one of them, and a walk down from them reaches each alternative's own base exactly once.
4. Escaping any name gives a pattern that matches that name, and no other. If case is ignored, it
   also matches that name with letters swapped for their partners.
5. Braces match just what their alternatives would, written out one by one with no stars joined. No
   pattern makes a match take longer than in proportion to the pattern's length times the path's, or
   finding the base or the bases take longer than in proportion to the pattern's length.
6. An unclosed bracket or a backward range is reported at its position, and never guessed at. A class
   that isn't negated counts as unclosed if an unescaped slash is written in it.
7. A folder that a selection skips never contains a selected path. If its bases can be listed, every
   selected path begins with one of them.
8. Adding an exclusion never selects more, and adding an inclusion never selects less. Any escaped
   name, as the only entry, selects just what rule 4 says that it matches.
9. A selection decides a path or a folder in time that's at most in proportion to the list's total
   length times the path's, however deep the path is. An entry that's just a path, escaped or not,
   adds next to nothing to that time, and the last entry that applies still decides.
10. When case is ignored, swapping letters of a path for their partners never changes whether it
    matches, whether it's selected, or which entry decides. The rules above hold then too.
11. Case matters unless a caller asks to ignore it, and the choice costs other callers no time.
12. Ignoring case never loses a file that the demo lists without it and that's still selected, unless
    the run fails. It never hides the refusal of a folder that can't be skipped.
13. Each line of the demo's list is, byte for byte, the path of one selected file.

## Other rules
- Two stars cross folders even inside a name, so `src/**.png` matches `src/ui/a.png`.
- Segments are private, so callers see only a Pattern's methods.
- `a/**` matches what's below `a`, and not `a` itself. `a{,/**}` matches both.
- A final slash is an ordinary character, so `build/` matches only the path `build/`.
- A wildcard can match an empty name, so `a/*` matches `a/`, and `**/a` matches `/x/a`.
- Three or more stars in a row mean the same as two. Stars with a brace between them aren't joined,
  so `*{*,a}` stays inside a name.
- Only `A` to `Z` and `a` to `z` have partners. When case is ignored, a class matches a letter if it
  lists the letter or its partner, and a negated class if it lists neither. A selection's choice
  covers all its entries. The same texts are mistakes, at the same positions.
- When case is ignored, a letter ends a base as a class does, so `../2027/Trip/*` has the base
  "../2027/". The limit of 1,000 counts those shorter bases.
- A character is one Unicode code point, and text isn't normalized. Named classes hold only ASCII.
- In a class, a `]` that comes first and a `-` that comes first or last are ordinary members.
- A `]` or `}` that closes nothing and a comma outside braces are ordinary characters. So is a
  leading `!`, except as the first character of a selection's entry. `escape` puts a backslash before
  a `!` only if it begins the name.
- Braces need no comma, and have no ranges: `{a}` matches `a`, and `{1..3}` matches `1..3`.
- A final backslash and an unknown class name are mistakes too.
- One mistake is reported, the first that's found from the left. So one inside a class comes before
  that class's missing `]`, as in `[z-a` and `[a/z-a]`. A range's position is that of its first
  character. An unclosed brace is reported only if there's no other mistake, and if several are open,
  it's the first.
- A class name is `[:`, any ASCII letters and `:]`. Anything less, as in `[[:a]`, is ordinary members.
  A name can't end a range, so the range in `[z-[:alpha:]]` ends at the second `[`, and is backward.
- `[[=a=]]`, `[[:^digit:]]` and `[0-[:digit:]]` are read as an ordinary class and then a `]`.
- `base()` stops at the first wildcard or class, even one such as `[a]`, or where alternatives
  differ. For a pattern that's just a path, it's that path's folder. Past its first 64 characters,
  it may also stop after alternatives that differ only in length, as in `{,a/}a/a/…`, to save time.
- `can_skip` takes a folder with or without its final slash, and never skips "", "." or "./". The
  root, "/", is a folder like any other, and isn't "" with a final slash.
- `build/` doesn't skip the folder "build", since the path `build/` counts as being below it.
- An alternative has its own base even if nothing can match it, as in `a/[\/]`.
- A base below another is left out even if it's a symbolic link, for a pattern and for a selection.
- The last entry that applies to a path decides. An inclusion applies if it matches the path, and an
  exclusion if it matches the path or one of its folders, with or without the final slash. A folder
  whose last name is empty, `.` or `..` doesn't count.
- The first faulty entry is reported, at a position that counts its `!`. An exclusion as entry 0 is
  a mistake of its own, ahead of any other.
- An entry is "just a path" if it has no wildcard, class or braces, so `{a}` and `[a]` aren't.
- An entry that's just `!` is an exclusion with the empty pattern, which applies only to the path "".
- A selection skips a folder just if each inclusion would skip it alone, or has a later exclusion
  that matches it or a folder above it. It never skips "", "." or "./".
- A selection's bases are those of its inclusions, pooled as one pattern's, less those that it skips.
  The ones that it skips still count toward the limit of 1,000. Each is decided as a folder, so the
  time for that is rule 9's, and not rule 5's.
- To the demo, a byte that isn't UTF-8 is one character, in a name or an entry. So is each byte of
  the private-use characters that Stet keeps for such bytes, U+10FE80 to U+10FEFF.
- If a path that the demo would print holds a line feed, it lists nothing and exits with 1. It names
  the first such path on one line of standard error, with `\n` for each line feed and other control
  characters escaped. A carriage return is printed in the list as it is.
- The demo takes one or more entries. For a faulty one it prints only the error, and exits with 2.
- With `--ignore-case`, the demo's bases are those that it has without the option, in every spelling
  that the disk has. It leaves out just those that can be skipped when case is ignored. It refuses one
  if that would be refused as it's written, or in any of those spellings.
- To find those spellings, the demo has to list each folder in which a base has a name with a letter.
  It fails if it can't. It prints each path as it's spelled on the disk.
- The demo walks the bases in order, and passes over one that's missing or isn't a folder. At the
  first that it refuses or can't walk, it reports that, lists nothing and exits with 1.
- The demo lists a file once for each spelling that it comes to, so twice for `{src,./src}/*`, but
  never twice in the same spelling.
- If `bases()` fails, the demo warns on standard error that files may be missed, and walks from
  the deepest folder that the inclusions' `base()`s share, unless that can be skipped. The warning
  doesn't change its exit code. With `--ignore-case`, both go by the bases as they're written, and it
  walks every spelling of that folder.
