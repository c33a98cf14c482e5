// The package works on characters, and its callers compare bytes. These lemmas connect the two.

// A list of characters is the one in a text if it has the same code points.
pub proof fn same_code_points(text: Str, chars: [Char]) {
  require utf8_chars(text) == chars.map(char => Int(u32(char)))

  claim text.char_list() == chars
}

pub proof fn same_chars(first: Str, second: Str) {
  claim (first.char_list() == second.char_list()) == (first == second)

  utf8_back(first, second)
}

pub proof fn same_prefix(text: Str, start: Str) {
  claim text.starts_with(start) == start.char_list().is_prefix_of(text.char_list())

  if start.char_list().is_prefix_of(text.char_list()) {
    rest = Text.from_chars(text.char_list()[start.char_list().size..])
    utf8_chars_join(start, rest)
    utf8_back(text, start.bytes + rest.bytes)
  }
}
