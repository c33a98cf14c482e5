// The example in README.md.
import wildpath

fn main() {
  // Backticks make a raw string, in which braces and backslashes are ordinary characters.
  pictures = wildpath.parse(`src/**/*.{png,svg}`)
  Console.print("the logo matches: {pictures.matches("src/ui/logo.svg")}")

  // An entry that begins with ! excludes, and the last entry that applies decides.
  sources = wildpath.parse_selection([`{src,lib}/**/*.c`, "!**/old"])
  Console.print("start in: {sources.bases()}")
  Console.print("skip src/old: {sources.can_skip("src/old")}")
  for path in ["src/main.c", "src/old/main.c", "lib/notes.txt"] {
    if sources.selects(path) { Console.print("selected: {path}") }
  }

  _ = wildpath.parse("*.[z-a]") catch e { Console.print("mistake: {e}") }
}
