// POSIX's named classes, as in [[:digit:]]. They hold only ASCII, whatever the locale.
import ./segments { Range }

// `ends` has the first and the last character of each range.
pub table NamedClass | ends: Str {
  alnum              | "09AZaz"
  alpha              | "AZaz"
  blank              | "\t\t  "
  cntrl              | "\u{0}\u{1f}\u{7f}\u{7f}"
  digit              | "09"
  graph              | "!~"
  lower              | "az"
  print              | " ~"
  punct              | "!/:@[`\{~"
  space              | "\t\r  "
  upper              | "AZ"
  xdigit             | "09AFaf"
}

pub fn NamedClass.ranges(self) -> List<Range> {
  @ends.char_list().chunks(2).map(pair => Range { first: pair[0], last: pair[1] })
}
