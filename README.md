# wildpath
A Stet package for patterns such as `src/**/*.{png,svg}`. It matches paths, and tells a directory
walker where to start and which folders to skip. It never touches the disk itself.

Add it with `stet add DIR local/wildpath`, where DIR is this folder.

```stet
import local/wildpath

fn main() {
  // Backticks make a raw string, in which braces and backslashes are ordinary characters.
  pictures = wildpath.parse(`src/**/*.{png,svg}`)
  Console.print("{pictures.matches("src/ui/logo.svg")}")  // true
  Console.print(pictures.base())                          // src/
  Console.print("{pictures.can_skip("docs")}")            // true
  Console.print(wildpath.escape("pages/[id].ts"))         // pages/\[id\].ts

  _ = wildpath.parse("*.[z-a]") catch e {
    Console.print("{e}")  // backward character range at position 3
  }
}
```

| Call | What it does |
|-|-|
| `parse(text)` | Returns a Pattern, or fails with a ParseError, which has a `problem` and a `position`. Positions count characters from 0. |
| `pattern.matches(path)` | Says whether the whole path matches. |
| `pattern.base()` | Returns the folder where a search should start, with a final slash, or "" if there's none. |
| `pattern.can_skip(folder)` | Says that nothing below the folder can match. The folder itself still may. |
| `escape(name)` | Returns a pattern that matches only that name or path. |

demo/main.stet is a small walker to start from:

    stet build demo/main.stet -o tmp/demo
    tmp/demo . 'core/**/m*.{stet,tests}'

## Patterns
| Write | To match |
|-|-|
| `*` | Any characters within a name, or none |
| `**` | Any characters, across folders. At the start of a name, `**/` can also match no folders, so `a/**/b` matches `a/b` |
| `?` | One character, other than `/` |
| `[a-z_]`, `[[:digit:]]` | One of these characters, but never `/` |
| `[!a-z]` or `[^a-z]` | One character that isn't listed, other than `/` |
| `{png,svg}` | Any of the alternatives, which may be empty, nested, or hold slashes and wildcards |
| `\*` | The character after the backslash, even in a class |

Paths are compared as they're spelled, with `/` as the only separator. Case matters, wildcards match
names that begin with a dot, and `.` and `..` are ordinary names. So `src/**` doesn't match `./src/a`,
but does match `src/../secret`: resolve a path first if a match grants access to it.

A match takes about 2 µs for an ordinary pattern and path. There's no limit on either's size, and
the time can grow with the product of the two, so set your own limit if strangers supply them.

## What's proved
- **Only two stars cross folders.** If a pattern has no `**`, a path that matches it has no more
  slashes than the pattern does.
- **A folder that can be skipped holds no path that matches.**
- **Every path that matches begins with the base.**
- **An escaped name always parses, and matches that name and no other.**
- **Braces aren't expanded.** A pattern has at most two segments for each byte of its text, and after
  each character of a path, the matcher holds at most two states for each segment and two for the end.
- **`matches` gives the answers of a plain definition** (core/meaning.stet) for the parsed segments.
  There, a single star, a `?` and a class never match a separator.
- **No pattern or path causes a panic,** and every call ends.

## What's only tested
- That the parser turns classes, braces and stars into the right segments. Generated patterns are
  compared with a model that expands every brace, and simple ones with Stet's glob library.
- Which characters a class holds, and which mistake is reported at which position.
- That `can_skip` skips all that it could, and that `base` is as deep as it could be.
- The time that each call takes. test/large.stet tries large and hostile inputs.
