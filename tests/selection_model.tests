// Compares selections with a plain model, which matches each of a path's folders afresh.
import wildpath { Pattern, parse_selection }

data Entry { text: Text, is_exclusion: Bool, pattern: Pattern }

fn entry_of(text: Str, ignore_case: Bool) -> Entry {
  rest = text.strip_prefix("!")
  Entry {
    text,
    is_exclusion: rest is not none,
    pattern: wildpath.parse(rest else text, ignore_case),
  }
}

// Each folder is returned without its final slash.
fn folders_of(path: Str) -> List<Text> {
  names = path.split('/').list()
  var folders = List<Text>()
  for index in 0..names.size - 1 {
    if names[index] is not ("" | "." | "..") { folders.push(names[..index + 1].join("/")) }
  }

  folders
}

fn Entry.excludes_a_folder(self, path: Str) -> Bool {
  @is_exclusion
    and folders_of(path).any(folder => @pattern.matches(folder) or @pattern.matches("{folder}/"))
}

fn deciding_entry(entries: [Entry], path: Str) -> Int? {
  var latest: Int? = none
  for number, entry in entries {
    if entry.pattern.matches(path) or entry.excludes_a_folder(path) { latest = number }
  }

  latest
}

fn can_skip(entries: [Entry], folder: Str) -> Bool {
  if folder is "" | "." | "./" { return false }
  with_slash = folder.trim_suffix("/") + "/"
  for number, entry in entries {
    is_overruled = entries[number + 1..].any(later => later.excludes_a_folder(with_slash))
    if not (entry.is_exclusion or entry.pattern.can_skip(folder) or is_overruled) { return false }
  }

  true
}

// The inclusions have no commas or closing braces of their own, so they can be put in braces.
fn bases(entries: [Entry], ignore_case: Bool) -> List<Text> {
  inclusions = entries.filter(entry => not entry.is_exclusion).map(entry => entry.text)
  pooled = wildpath.parse("\{{inclusions.join(",")}}", ignore_case).bases()
  pooled.filter(base => not can_skip(entries, base))
}

// Every path of up to three of these names.
fn all_paths() -> List<Text> {
  names: List<Text> = ["", ".", "..", "a", ".é"]
  pairs = names.flat_map(first => names.map(second => "{first}/{second}"))
  names + pairs + pairs.flat_map(pair => names.map(third => "{pair}/{third}"))
}

const paths = all_paths()

fn check_against_model(texts: [Text], ignore_case: Bool = false) {
  selection = parse_selection(texts, ignore_case)
  entries = texts.map(text => entry_of(text, ignore_case))
  base = selection.base()
  starts = selection.bases()
  expect starts == bases(entries, ignore_case)
  for path in paths {
    decider = deciding_entry(entries, path)
    expect selection.deciding_entry(path) == decider
    expect selection.selects(path) == (decider is some(at) and not entries[at].is_exclusion)
    expect selection.can_skip(path) == can_skip(entries, path)

    // A walker can come to what's selected.
    if not selection.selects(path) { continue }
    expect path.starts_with(base) and starts.any(start => path.starts_with(start))
    for at, byte in path.bytes {
      if byte == '/' { expect not selection.can_skip(path[..at + 1]) }
    }
  }
}

table Token  | text: Str {
  a          | "a"
  dot        | "."
  wide       | "é"
  slash      | "/"
  folder     | "a/"
  star       | "*"
  any_folder | "**/"
  anything   | "**"
  choice     | `{,../,.é/}`
  nothing    | `[\/]`
}

data Drawn { is_exclusion: Bool, tokens: List<Token> }

// A long pattern would match none of the paths, so only the first few tokens are written.
fn Drawn.text(self) -> Text {
  (if @is_exclusion { "!" } else { "" }) + @tokens.first_items(4).map(token => token.text).join("")
}

type DrawnList = List<Drawn> where it.size <= 6

fn texts_of(first: [Token], rest: [Drawn]) -> List<Text> {
  ([Drawn { is_exclusion: false, tokens: first }] + rest).map(drawn => drawn.text())
}

test "every exclusion of up to three tokens agrees with the model" {
  var tokens = List<Token>()
  for _ in 0..each(0..=3) { tokens.push(each(Token.all)) }
  check_against_model(["**", Drawn { is_exclusion: true, tokens }.text()])
}

test "generated lists agree with the model" (first: List<Token>, rest: DrawnList) {
  check_against_model(texts_of(first, rest))
  check_against_model(["**"] + texts_of(first, rest))
}

// The paths have only lower case, so an entry in upper case needs the option to apply to them.
test "generated lists agree with the model when case is ignored" (
  first: List<Token>,
  rest: DrawnList,
) {
  texts = ["**"] + texts_of(first, rest)
  check_against_model(texts[1..], ignore_case: true)
  check_against_model(texts.map(text => text.upper_ascii()), ignore_case: true)
}

// One entry in four ends with a star, so that the plain ones have others to take turns with.
const endings: List<Text> = ["", "", "", "*"]

// An entry made from one of `paths` and one of `endings`. Several may name the same path.
data PathEntry { is_exclusion: Bool, is_upper: Bool, path_pick: u8, ending_pick: u8 }

fn PathEntry.text(self) -> Text {
  mark = if @is_exclusion { "!" } else { "" }
  path = paths[Int(@path_pick) % paths.size]
  ending = endings[Int(@ending_pick) % endings.size]
  mark + (if @is_upper { path.upper_ascii() } else { path.replace("é", `\é`) }) + ending
}

type PathEntries = List<PathEntry> where it.size <= 12

test "lists of plain paths agree with the model" (first: PathEntry, rest: PathEntries) {
  texts = ([PathEntry { ..first, is_exclusion: false }] + rest).map(entry => entry.text())
  check_against_model(texts, ignore_case: each(false, true))
}

test "every pair of short plain paths agrees with the model" {
  short = ["", "/", ".", "./", "a", "a/", "A", "a//", "a/a", "a/A/", "a/.", "a/../", "/a"]
  (first, second) = (each("", "!") + each(short), each("", "!") + each(short))
  check_against_model(["a/*/a", first, second], ignore_case: each(false, true))
}

test "when case is ignored, swapping a path's letters changes no answer" (
  first: List<Token>,
  rest: DrawnList,
) {
  selection = parse_selection(texts_of(first, rest), ignore_case: true)
  for path in paths {
    for swapped in [path.upper_ascii(), path.replace("a/", "A/")] {
      expect selection.deciding_entry(swapped) == selection.deciding_entry(path)
      expect selection.selects(swapped) == selection.selects(path)
      expect selection.can_skip(swapped) == selection.can_skip(path)
    }
  }
}

test "an exclusion never adds a path, and an inclusion never takes one away, wherever it goes" (
  first: List<Token>,
  rest: DrawnList,
  extra: Drawn,
) {
  texts = texts_of(first, rest)
  before = parse_selection(texts)
  for at in Int(extra.is_exclusion)..=texts.size {
    after = parse_selection(texts[..at] + [extra.text()] + texts[at..])
    for path in paths {
      expect after.selects(path) == before.selects(path)
        or after.selects(path) != extra.is_exclusion
    }
  }
}
