# Notes

## Open questions
- **What do two stars mean inside a name, as in `src/**.png`?** SPEC.md says that two stars cross
  folders, so here they always do, as in rsync and Java. Bash and git would read them as one star.
- **Should `./a`, `a//b` and `a/../b` be tidied before they're compared?** They aren't, in patterns
  or in paths, since an escaped name would then match other names too.
- **Should wildcards leave out hidden names?** They don't, since a backup would silently lose files.
- **Should callers see the segments?** SPEC.md gives them no use for those, so they're private. A
  segment is one piece of a pattern, such as a character, a class or a star, and not all that's
  between two slashes, since braces may hold slashes.

## Rules that must always hold
1. A single star never matches a separator. Nor does `?` or a class.
2. A folder that I'm told to skip never contains a matching path.
3. Every matching path begins with the folder where I'm told to start.
4. Escaping any name gives a pattern that matches that name, and no other.
5. Braces match just what their alternatives would, written out one by one, but no pattern makes a
   match take longer than in proportion to the pattern's length times the path's.
6. An unclosed bracket or a backward range is reported at its position, and never guessed at.
