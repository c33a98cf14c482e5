// Tests a pattern's characters, classes and stars, which folders it skips, and `escape`. Braces,
// mistakes, bases, case and selections each have their own file in tests/.
import glob
import ./core/named_classes { NamedClass }
import ./tests/helpers { is_match }

// Ordinary and escaped characters.
test is_match {
  "", ""               => true
  "", "a"              => false
  "src/a.c", "src/a.c" => true
  "a.c", "src/a.c"     => false
  "a.c", "a.cc"        => false
  "a.c", "A.c"         => false
  "a.c", "./a.c"       => false
  `a\*`, "a*"          => true
  `a\*`, "ab"          => false
  `\a\\`, `a\`         => true
}

// A question mark, and one star.
test is_match {
  "?", "é"              => true
  "??", "é"             => false
  "?", ""               => false
  "a?b", "a/b"          => false
  "*.c", "main.c"       => true
  "*.c", ".c"           => true
  "*", ".hidden"        => true
  "*", "line\nbreak"    => true
  "*.c", "src/main.c"   => false
  "*/*.c", "src/main.c" => true
  "a/*/b", "a/b"        => false
  "a*b*c", "abxbcxc"    => true
  "a*b*c", "abxbcx"     => false
}

test "many stars don't cause backtracking" {
  expect not is_match("*a".repeat(100) + "b", "a".repeat(300))
}

// Classes.
test is_match {
  "*.[ch]", "a.h" => true
  "*.[ch]", "a.o" => false
  "[a-cx]", "a"   => true
  "[a-cx]", "c"   => true
  "[a-cx]", "d"   => false
  "[a-cx]", "x"   => true
  "[a-a]", "a"    => true
  "[α-ω]", "λ"    => true
  "[!a-c]", "d"   => true
  "[^a-c]", "b"   => false
  "[!a]", ""      => false
  "[a!]", "!"     => true
  "[]]", "]"      => true
  "[!]]", "]"     => false
  "[-a]", "-"     => true
  "[a-]", "-"     => true
  "[a-c-e]", "d"  => false
  `[a\-c]`, "b"   => false
  `[a\]]`, "]"    => true
  "[*?[]", "a"    => false
  "a]", "a]"      => true
}

test "no class matches a separator" {
  expect not is_match(each("a[!x]b", `a[\/]b`, "a[+-9]b"), "a/b")
}

// A class can still have a slash that's negated, escaped or inside a range.
test is_match {
  "[^/]*.c", "a.c"         => true
  "[+-9]", "."             => true
  "[+-9]", "/"             => false
  `a[\/]b`, "a/b"          => false
  escape("[a/b]"), "[a/b]" => true
}

// Named classes.
test is_match {
  "[[:digit:]_]", "7"          => true
  "[[:digit:]_]", "_"          => true
  "[![:digit:][:upper:]]", "A" => false
  "[![:digit:][:upper:]]", "a" => true
  "[[:alpha:]]", "é"           => false
  "[[:a]", ":"                 => true
}

test "named classes have the same members as in the glob library" {
  name = each(NamedClass.all).name
  text = "[[:{name}:]]"
  pattern = parse(text)
  for byte in u8(0)..128 {
    path = "{Char(byte)}"
    expect pattern.matches(path) == glob.fnmatch(text, path, glob.Options { is_path: true })
  }
}

// Two stars.
test is_match {
  `src/**/*.{png,svg}`, "src/a.png"          => true
  `src/**/*.{png,svg}`, "src/ui/icons/a.svg" => true
  `src/**/*.{png,svg}`, "src/ui/a.gif"       => false
  `src/**/*.{png,svg}`, "srca.png"           => false
  "**", "a/b/c"                              => true
  "**/a", "a"                                => true
  "**/a", "/x/y/a"                           => true
  "**/a", "xa"                               => false
  "a/**", "a/b/c"                            => true
  "a/**", "a"                                => false
  "a/**/b", "a/xb"                           => false
  "a/**/**/b", "a/b"                         => true
  "a/***/b", "a/b"                           => true
  "src/**.png", "src/ui/a.png"               => true
  "a**/b", "ax/y/b"                          => true
  "a**/b", "ab"                              => false
  `\**`, "*/a"                               => false
}

// Two stars can stand for no folders, even if braces come between them and their slashes.
test is_match {
  `{src/**,lib}/a`, "src/a" => true
  `{src/**,lib}/a`, "liba"  => false
  `**{/a,b}`, "a"           => true
  `{x/,y}**/a`, "x/a"       => true
  `{x/,y}**/a`, "ya"        => false
  `a{,/**}`, "a"            => true
}

fn skips(pattern: Str, folder: Str) -> Bool { parse(pattern).can_skip(folder) }

test skips {
  "src/**/*.c", "src"     => false
  "src/**/*.c", "src/"    => false
  "src/**/*.c", "src/a/b" => false
  "src/**/*.c", "docs"    => true
  "src/**/*.c", "sr"      => true
  "src/**/*.c", "src2"    => true
  "src/*.c", "src/a.c"    => true
  "src/*.c", ""           => false
  "src/*.c", "."          => false
  "src/*.c", "./"         => false
  "src/*.c", "/"          => true
  "src", "src"            => true
  "build/", "build"       => false
  "*/test/*", "a"         => false
  "*/test/*", "a/lib"     => true
  "/etc/*", "/"           => false
  "./src/*", "./src"      => false
  `{a/b,c}/*`, "a"        => false
  `{a/b,c}/*`, "a/c"      => true
}

// No path gets past a class that nothing can match.
test skips {
  `a/[\/]`, "a"                => true
  `a/[\/]`, "b"                => true
  `a/[\/]/*`, "a/b"            => true
  `{a/[\/],b/c}`, "a"          => true
  `{a/[\/],b/c}`, "b"          => false
  `{src/*,**[\/]a}`, "docs"    => true
  `a/[\\\/]`, "a"              => false
  "a/[!\u{0}-\u{10ffff}]", "a" => true
}

// A negated class matches nothing if it lists every character but the separator, in any order.
test skips {
  "a/[!0-\u{10ffff}\u{0}-.]", "a"               => true
  "a/[!1-\u{10ffff}\u{0}-.]", "a"               => false
  "a/[!a-c\u{0}-zx-\u{10ffff}]", "a"            => true
  "a/[!\u{1}-\u{10ffff}]", "a"                  => false
  "a/[!\u{0}-\u{10fffe}]", "a"                  => false
  "a/[!\u{0}-\u{d7ff}\u{e000}-\u{10ffff}]", "a" => true
  "a/[!\u{0}-\u{d7ff}\u{e001}-\u{10ffff}]", "a" => false
}

test "a folder gets the same answer with and without its final slash" {
  pattern = parse(each("", "src/*", "./src/*", "../*", "/*", "*/*", "?/é/**", `{.,src}//*`))
  names = ["", ".", "..", "src", "é"]
  parent = each("", "{each(names)}/", "{each(names)}/{each(names)}/")
  folder = "{parent}{each(names[1..])}"
  expect pattern.can_skip(folder) == pattern.can_skip("{folder}/")
}

test escape {
  "src/é.c"  => "src/é.c"
  "[id]/**?" => `\[id\]/\*\*\?`
  `{a,b}\`   => `\{a\,b\}\\`
  "!a!"      => `\!a!`
  "!!/!"     => `\!!/!`
}

test "an escaped name matches itself, and no other" (name: Text, other: Text) {
  pattern = parse(escape(name))
  expect pattern.matches(name)
  expect pattern.matches(other) == (other == name)
}

test "escaped names can be alternatives" (first: Text, second: Text, other: Text) {
  pattern = parse("\{{escape(first)},{escape(second)}}")
  expect pattern.matches(first) and pattern.matches(second)
  expect pattern.matches(other) == (other == first or other == second)
}

test "in braces, an escaped name never joins the stars around it" {
  name = each("", "*", "a", `\`, "}")
  pattern = parse("*\{{escape(name)}}*")
  expect pattern.matches("x{name}y") and not pattern.matches("x/{name}y")
}

// The odd cases that the notes describe.
test is_match {
  "src/**", "src/../secret" => true
  "build/", "build"         => false
  "build/", "build/"        => true
  "a/*", "a/"               => true
  "!a", "!a"                => true
  "[[=a=]]", "a]"           => true
  "[[:^digit:]]", "a"       => false
  "[0-[:digit:]]", "5]"     => true
}
