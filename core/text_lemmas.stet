// The package works on characters, and its callers compare bytes. These lemmas connect the two.

// A list of characters is the one in a text if it has the same code points.
pub proof fn same_code_points(text: Str, chars: [Char]) {
  require utf8_chars(text) == chars.map(char => Int(u32(char)))

  claim text.char_list() == chars
}

pub proof fn same_chars(first: Str, second: Str) {
  claim (first.char_list() == second.char_list()) == (first == second)

  utf8_back(first, second)
}

pub proof fn same_prefix(text: Str, start: Str) {
  claim text.starts_with(start) == start.char_list().is_prefix_of(text.char_list())

  if start.char_list().is_prefix_of(text.char_list()) {
    rest = Text.from_chars(text.char_list()[start.char_list().size..])
    utf8_chars_join(start, rest)
    utf8_back(text, start.bytes + rest.bytes)
  }
}

pub proof fn same_final_slash(text: Str) {
  require text.char_list().last() == '/'

  claim text.ends_with("/")

  last_byte_is_slash(text)
}

proof fn last_byte_is_slash(bytes: [u8]) {
  require is_utf8(bytes), utf8_chars(bytes).last() == Int('/')
  decreases bytes.size

  claim bytes.last() == '/'

  rest = bytes[utf8_width(bytes[0])..]
  if not rest.is_empty() { last_byte_is_slash(rest) }
}

pub proof fn last_char_is_slash(bytes: [u8]) {
  require is_utf8(bytes), bytes.last() == '/'
  decreases bytes.size

  claim utf8_chars(bytes).last() == Int('/')

  rest = bytes[utf8_width(bytes[0])..]
  if not rest.is_empty() { last_char_is_slash(rest) }
}
