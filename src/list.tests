import ./naming { key_of }
import ./samples { character, characters_with, quoted, range_ends_of }

// Returns each item with the names of its groups, as in "a<X Y>".
fn summary(input: Str) -> List<Text> {
  catalog = parse(input)
  catalog.items.map(item => {
    groups = item.groups.map(id => catalog.groups[id]).join(" ")
    "{item.name}<{groups}>"
  })
}

test "an item that several groups list is one item" {
  expect summary("X: a, b\nY: b, c, b\n") == ["a<X>", "b<X Y>", "c<Y>"]
}

test "each item is in exactly the groups that list it, among 256 groups" (pairs: List<(u8, u8)>) {
  listed = List.filled_by(256, n => (u8(n), u8(n))) + pairs
  catalog = parse(listed.map(((group, item)) => "G{group}: {item}").join("\n"))
  found =
    catalog.items.flat_map(item => item.groups.map(id => "{item.name} in {catalog.groups[id]}"))
  expect catalog.items.size == 256 and catalog.groups.size == 256
  expect Set.of(found) == Set.of(listed.map(((group, item)) => "{item} in G{group}"))
}

test "a group can go on over indented lines, and can be named again" {
  expect summary("X:\n  a, b,\n\t\"At 9:30\"\nY: a\nX: d")
    == ["a<X Y>", "b<X>", "At 9:30<X>", "d<X>"]
}

test "a colon may be bare on a group's own line, or in an indented comment" {
  expect summary("Free: Support: email\n  \"Export: PDF\", Boards\n  # Pro: later\n")
    == ["Support: email<Free>", "Export: PDF<Free>", "Boards<Free>"]
}

test "no white space before a group's line gives its items to the group above" {
  line = each("Y: b", "Y:", ": b", "Y, Z: b", `5" Y: b`, `Y: "b"`, `"Y": b`, `"Y: 1", Z: b`)
  for space in " \t\u{a0}\u{1680}\u{2000}\u{200a}\u{202f}\u{205f}\u{3000}".chars {
    for indent in ["{space}", "{space}{space}", "\u{feff}{space}", "{space}\u{200b}"] {
      expect parse("X: a\n{indent}{line}\n  c") fails Mistake {
        problem: :indented_colon,
        place: :line(2),
      }
    }
  }
}

table Sample   | text: Str {
  no_colon     | "a"
  lone_colon   | ":"
  first_colon  | ": b"
  inner_colon  | "9:30"
  last_colon   | "c:"
  inner_quotes | `say "d: e"`
}

data Listed { sample: Sample, is_quoted: Bool }
data Line { is_indented: Bool, items: List<Listed> }

fn Listed.written(self) -> Text {
  if @is_quoted { quoted(@sample.text) } else { @sample.text }
}

test "an item with a colon needs quotation marks only if its line is indented" (lines: List<Line>) {
  var input = "X: a\n  # Y: later\n", names: List<Text> = ["a"]
  for index, line in lines {
    input.add(if line.is_indented { "  " } else { "X: " })
    input.add(line.items.map(item => item.written()).join(", ") + "\n")
    if line.is_indented
        and line.items.any(item => item.sample != :no_colon and not item.is_quoted) {
      expect parse(input) fails Mistake { place: :line(number), .. } and number == index + 3
      return
    }

    for item in line.items { names.push_unique(item.sample.text) }
    expect summary(input) == names.map(name => "{name}<X>")
  }
}

test "a bare colon lists items without putting them in a group" {
  expect summary("X: a\n: b, a\n  c") == ["a<X>", "b<>", "c<>"]
}

test "comments, blank lines, CR LF and a byte-order mark are ignored" {
  expect summary("\u{feff}# plans\r\nX: C#\r\n\r\n  # more\r\n  b\r\n") == ["C#<X>", "b<X>"]
}

// `before` and `after` go around an item that's on no other line.
table Kind      | before: Str       | after: Str {
  group         | "X: "             | ""
  other_group   | "\u{feff}Y:"      | ", shared"
  quoted_group  | `"#Z": `          | ""
  ungrouped     | ": "              | ""
  indented      | "  "              | ""
  tabbed        | "\u{200b}\t"      | ", shared"
  plain_comment | "# "              | ""
  colon_comment | "\u{200b}#"       | ":"
  indented_note | "\u{a0}# Later: " | ""
}

fn lines_of(kinds: [Kind]) -> List<Text> {
  ["W: first"] + List.filled_by(kinds.size, at => "{kinds[at].before}{at}{kinds[at].after}")
}

fn memberships(listed: Catalog) -> Set<Text> {
  Set.of(listed.items.flat_map(item => item.groups.map(id => "{item.name} in {listed.groups[id]}")))
}

test "putting # at the start of any line never gives a group an item" (kinds: List<Kind>) {
  lines = lines_of(kinds.filter(kind => kind != :colon_comment))
  before = memberships(parse(lines.join("\n")))
  for at, line in lines {
    var edited = copy lines
    edited[at] = "#{line}"
    after = parse(edited.join("\n")) catch _ { continue }
    expect before.has_all(memberships(after))
  }
}

test "only items that would go on with a comment's colon are refused" (kinds: List<Kind>) {
  var input = "W: first", heading = Kind.group
  for at, kind in kinds {
    input.add("\n{lines_of(kinds)[at + 1]}")
    if kind is :group | :other_group | :quoted_group | :ungrouped | :colon_comment {
      heading = kind
    }

    if kind is :indented | :tabbed and heading == :colon_comment {
      expect parse(input) fails Mistake { place: :line(number), .. } and number == at + 2
      return
    }

    is_skipped = kind is :plain_comment | :colon_comment | :indented_note
    expect parse(input).items.any(item => key_of(item.name) == "{at}") == not is_skipped
  }
}

test "a file with CR alone between its lines has all of its groups" {
  expect summary("Free: Boards\rPro: Boards, Timeline\r") == ["Boards<Free Pro>", "Timeline<Pro>"]
}

// These are all of the mandatory breaks in Unicode's line breaking rules (UAX 14).
const mandatory_breaks: List<Text> = [
  "\n",
  "\u{b}",
  "\u{c}",
  "\r",
  "\r\n",
  "\u{85}",
  "\u{2028}",
  "\u{2029}",
]

test "any mix of line breaks gives the same items and line numbers" {
  (one, other) = (each(mandatory_breaks), each(mandatory_breaks))
  input = "# plans{one}X: a{other}  b,{one}{one}Y: \"b\"{other}: c{one}"
  expect summary(input) == ["a<X>", "b<X Y>", "c<>"]
  expect parse(input + "Z d") fails Mistake { problem: :missing_colon, place: :line(7) }
  expect parse(input + "Z: \"d{other}e\"") fails Mistake {
    problem: :unclosed_quote,
    place: :line(7),
  }

  expect parse(concat([input, [0xff]])) fails Mistake { problem: :not_utf8, place: :line(7) }
}

test "quotation marks protect commas, colons and each other" {
  expect summary(`"X: 1" : "a, b" , "say ""hi""", 5" disk`)
    == ["a, b<X: 1>", `say "hi"<X: 1>`, `5" disk<X: 1>`]
}

test "names that look alike are the same name, but case matters" {
  expect summary("X: caf\u{e9}  bar\nY: cafe\u{301}\u{a0}bar, Caf\u{e9} bar")
    == ["caf\u{e9} bar<X Y>", "Caf\u{e9} bar<Y>"]
}

test "names that differ only in a sign are different names" {
  expect summary("Pro: C, Email\nPro+: C, C++, E-mail\n")
    == ["C<Pro Pro+>", "Email<Pro>", "C++<Pro+>", "E-mail<Pro+>"]
}

// This goes by Unicode's lists, and not by the program's idea of what can be seen.
fn visible_characters(first: Int, last: Int) -> List<Char> {
  var unseen = Set.of(['\u{fffe}', '\u{ffff}'])
  for property in ["White_Space", "Default_Ignorable_Code_Point", "Control"] {
    unseen.extend(characters_with(property))
  }

  var found = List<Char>()
  for code in first..=last {
    if Char.of(u32(code)) is some(c) and not unseen.has(c) { found.push(c) }
  }

  found
}

// Two names can then only be merged if they're two spellings of the same characters.
test "no visible character is dropped or changed when a name is read and compared" {
  set_time_limit(120s)
  plane = each(0..=16)
  for batch in visible_characters(plane * 0x10000, plane * 0x10000 + 0xffff).chunks(64) {
    names = batch.map(c => "{c}a{c}{c} {Int(c)}{c}")
    items = parse("X: " + names.map(name => quoted(name)).join(", ")).items
    expect items.map(item => key_of(item.name)) == names.map(name => unicode.nfc(name))
  }
}

test "one more character, anywhere in a name, makes another group and another item" {
  name = each("Pro", "C++ 2.0", "\u{200b}a\u{ad}b", "\u{5d0}\u{5d1}", "👩\u{200d}💻")
  for c in visible_characters(0, 0x17f) + ['\u{301}', '™', '語', '🚀'] {
    for at in 0..=name.char_count() {
      var longer = name.char_list()
      longer.insert(at, c)
      pair: List<Text> = [name, unicode.nfc(longer.map(char => "{char}").join(""))]
      expect summary(pair.map(one => "{quoted(one)}: {quoted(one)}").join("\n"))
        == pair.map(one => "{one}<{one}>")
    }
  }
}

test "a name that would show nothing is blank, but a joiner inside a name is kept" {
  expect parse("X: \u{200b}") fails Mistake { problem: :blank_name, place: :line(1) }
  expect parse("\"\u{ad} \u{2060}\": a") fails Mistake { problem: :blank_name, place: :line(1) }
  expect parse("\u{ad} \u{2060}: a") fails Mistake { problem: :no_group_above, place: :line(1) }
  expect summary("X: a\u{200d}b") == ["a\u{200d}b<X>"]
}

test "a name that was pasted with a zero-width space is still the same item" {
  expect summary("Free: Boards\nPro: Boards\u{200b}") == ["Boards<Free Pro>"]
}

test "files that each start with a byte-order mark can be joined" {
  files = ["X: a\n", "X: b\n", "# note: c\n", ": d\n"].map(file => "\u{feff}{file}")
  expect summary(files.join("")) == ["a<X>", "b<X>", "d<>"]
}

test "no invisible character, anywhere in ASCII input, changes which items are in which groups" {
  input = "# c: d\nX: a b, \"c, d\"\n\n  \"at 9:30\", e\n\"Y: 1\": a b\nX: e, f\n: f, g"
  for mark in range_ends_of("Default_Ignorable_Code_Point") {
    for at in 0..=input.size {
      Catalog { groups, items } = parse("{input[..at]}{mark}{input[at..]}")
      expect items.map(item => item.groups) == [[0, 1], [0], [0], [0], [0], []]
      expect groups.size == 2
    }
  }
}

test "beyond ASCII, only the invisible characters that change a name's shape make it another" {
  expect summary("X: \u{e9}я\nY: e\u{200b}\u{301}\u{ad}я\u{200e}") == ["\u{e9}я<X Y>"]

  england = "🏴\u{e0067}\u{e0062}\u{e0065}\u{e006e}\u{e0067}\u{e007f}"
  wales = "🏴\u{e0067}\u{e0062}\u{e0077}\u{e006c}\u{e0073}\u{e007f}"
  names: List<Text> = [england, wales, "👩\u{200d}💻", "👩💻", "∩\u{fe00}", "∩", "ه\u{200c}ا", "ها"]
  expect parse("X: " + names.join(", ")).items.map(item => item.name) == names
}

test "the text and emoji selectors, anywhere in any name, make no other item or group" {
  name = each(
    "⭐ Chat",
    "❤\u{200d}🔥 1\u{20e3}",
    "🇫🇷👍🏽",
    "q\u{323}\u{301} ه\u{200c}ا",
    "葛\u{e0100}∩\u{fe00}",
  )
  selectors = each("\u{fe0e}", "\u{fe0f}", "\u{fe0f}\u{fe0e}")
  for at in 0..=name.size {
    other = "{name.slice(0, at) else continue}{selectors}{name[at..]}"
    expect summary("{name}: {name}\n{other}: {other}") == ["{name}<{name}>"]
    expect summary("{other}: {other}\n{name}: {name}") == ["{other}<{other}>"]
  }
}

test "every other variation selector makes another name" {
  for (first, last) in [(0x180b, 0x180d), (0xfe00, 0xfe0d), (0xe0100, 0xe01ef)] {
    for code in first..=last { expect parse("X: 葛, 葛{character(code)}").items.size == 2 }
  }
}

test "a name is drawn as it was first spelled, with any marks that set its direction" {
  expect summary("\u{2067}X!\u{2069}: \u{2067}a!\u{2069}\nX!: a!")
    == ["\u{2067}a!\u{2069}<\u{2067}X!\u{2069}>"]
}

test "a mistake is reported with its line" {
  expect parse("X: a\nY b") fails Mistake { problem: :missing_colon, place: :line(2) }
  expect parse("  a") fails Mistake { problem: :no_group_above, place: :line(1) }
  expect parse("X: \"a") fails Mistake { problem: :unclosed_quote, place: :line(1) }
  expect parse("X: \"a\" b") fails Mistake { problem: :after_quote, place: :line(1) }
  expect parse("X: a,, b") fails Mistake { problem: :blank_name, place: :line(1) }
  expect parse("X: a\u{1b}") fails Mistake { problem: :unprintable, place: :line(1) }
  expect parse("X: a\n\nY:\nZ: a") fails Mistake { problem: :empty_group, place: :line(3) }
  expect parse(concat(["X: a\n", [0xff]])) fails Mistake { problem: :not_utf8, place: :line(2) }
  expect parse("# nothing\n") fails Mistake { problem: :no_items, place: :whole_input }
}

test "damaged input is read or refused, and never crashes" (position: u8, new_byte: u8?) {
  var input = copy "# c\n\"X:\": a, \"b,\"\"\"\n  c\n: d\n".bytes
  index = Int(position) % input.size
  if new_byte is some(byte) { input[index] = byte } else { input.truncate(index) }
  catalog = parse(input) catch _ { return }
  expect catalog.items.all(item => not item.name.is_blank())
}
