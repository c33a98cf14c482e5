fn is_match(pattern: Str, path: Str) -> Bool { parse(pattern).matches(path) }

// Returns the problem and its position, or none if the pattern is valid.
fn mistake(pattern: Str) -> (Problem, Size)? {
  _ = parse(pattern) catch e { return (e.problem, e.position) }
  none
}

// Ordinary and escaped characters.
test is_match {
  "", ""               => true
  "", "a"              => false
  "src/a.c", "src/a.c" => true
  "a.c", "src/a.c"     => false
  "a.c", "a.cc"        => false
  "a.c", "A.c"         => false
  "a.c", "./a.c"       => false
  `a\*`, "a*"          => true
  `a\*`, "ab"          => false
  `\a\\`, `a\`         => true
}

// A question mark, and one star.
test is_match {
  "?", "é"              => true
  "??", "é"             => false
  "?", ""               => false
  "a?b", "a/b"          => false
  "*.c", "main.c"       => true
  "*.c", ".c"           => true
  "*", ".hidden"        => true
  "*", "line\nbreak"    => true
  "*.c", "src/main.c"   => false
  "*/*.c", "src/main.c" => true
  "a/*/b", "a/b"        => false
  "a*b*c", "abxbcxc"    => true
  "a*b*c", "abxbcx"     => false
}

test "a backslash needs a character after it" {
  expect mistake(`é\`) == (:unfinished_escape, 1)
  expect mistake(`\\`) is none
}

test "many stars don't cause backtracking" {
  expect not is_match("*a".repeat(100) + "b", "a".repeat(300))
}
