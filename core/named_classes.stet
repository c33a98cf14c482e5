// POSIX's named classes, as in [[:digit:]]. They hold only ASCII, whatever the locale.
import ./segments { Range }

pub table NamedClass | ranges: [Range] {
  alnum              | [span('0', '9'), span('A', 'Z'), span('a', 'z')]
  alpha              | [span('A', 'Z'), span('a', 'z')]
  blank              | [span('\t', '\t'), span(' ', ' ')]
  cntrl              | [span('\u{0}', '\u{1f}'), span('\u{7f}', '\u{7f}')]
  digit              | [span('0', '9')]
  graph              | [span('!', '~')]
  lower              | [span('a', 'z')]
  print              | [span(' ', '~')]
  punct              | [span('!', '/'), span(':', '@'), span('[', '`'), span('{', '~')]
  space              | [span('\t', '\r'), span(' ', ' ')]
  upper              | [span('A', 'Z')]
  xdigit             | [span('0', '9'), span('A', 'F'), span('a', 'f')]
}

fn span(first: Char, last: Char) -> Range {
  require first <= last

  Range { first, last }
}
