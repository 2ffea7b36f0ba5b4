import unicode
import ./labels { plain_cut }
import ./list { parse }

fn drawn_names(input: Str, limit: Limit) -> List<Text> {
  apply(parse(input), limit).items.map(item => item.name)
}

test "items are shortened, and keep their groups, whose names stay whole" {
  expect apply(parse("Enterprise: Boards, AI\nEducation: AI, Timeline\n: Roadmap"), 4)
    == parse("Enterprise: Boa…, AI\nEducation: AI, Tim…\n: Roa…")
}

test "only the labels that would become alike stay whole, whatever their values" {
  input = "X: Storage per seat: 1, Scheduled reminders\nY: Storage per team: 2, Storage per seat"
  expect drawn_names(input, 13)
    == ["Storage per seat: 1", "Scheduled re…", "Storage per team: 2", "Storage per seat"]
  expect drawn_names(input, 14)
    == ["Storage per s…: 1", "Scheduled rem…", "Storage per t…: 2", "Storage per s…"]
  expect drawn_names("X: Auto…: 1, Automations: 2", 5) == ["Auto…: 1", "Automations: 2"]
}

test "a label's spellings are cut alike, and each keeps its own invisible characters" {
  expect drawn_names("X: ⭐ Priority: 1, ⭐\u{fe0f} Pri\u{ad}ority: 2, ⭐ Priority : 3", 7)
    == ["⭐ Prio…: 1", "⭐\u{fe0f} Pri\u{ad}o…: 2", "⭐ Prio…: 3"]
}

test "a label stays whole if its items would become one, or be cut in different places" {
  names = each<List<Text>>(
    ["Storage: 1", "Storage : 1", "Storage: 2"],
    ["Seat: 1", "Seat : 2"],
    ["🇫🇷 Support: 1", "🇫\u{fe0f}🇷 Support: 2"],
  )
  expect drawn_names("X: " + names.join(", "), 4) == names
}

test "a name stays whole if another was typed as its short form, before or after it" {
  expect drawn_names("X: Auto…, Automations", 5) == ["Auto…", "Automations"]
  expect drawn_names("X: Automations, Auto…", 5) == ["Automations", "Auto…"]
  expect drawn_names("X: Automations, Auto", 5) == ["Auto…", "Auto"]
  expect drawn_names("X: Auto…\u{200b}", 5) == ["Auto…\u{200b}"]
  expect drawn_names("X: Auto…\u{200b}, Automations", 5) == ["Auto…\u{200b}", "Automations"]
}

test "short forms that differ only in what can't be seen are alike" {
  names = each<List<Text>>(
    ["Plan\u{200b}ning", "Planned"],
    ["Plans\u{200d} A", "Plans B"],
    ["⭐ Priority", "⭐\u{fe0f} Prices"],
    ["⭐\u{fe0e} Priority", "⭐ Pri…"],
    ["برنام\u{200c}ها و", "برنامک ها"],
  )
  expect drawn_names("X: " + names.join(", "), 6) == names
}

test "short forms that differ in a flag's tags aren't alike" {
  england = "🏴\u{e0067}\u{e0062}\u{e0065}\u{e006e}\u{e0067}\u{e007f}"
  wales = "🏴\u{e0067}\u{e0062}\u{e0077}\u{e006c}\u{e0073}\u{e007f}"
  expect drawn_names("X: {england} law, {wales} law", 2) == ["{england}…", "{wales}…"]
}

// There are few enough pieces that labels often start alike.
table Piece | text: Str {
  letter    | "a"
  word      | " b"
  ellipsis  | "…"
  unseen    | "\u{200b}"
  time      | ":3"
  star      | "⭐"
  emoji     | "⭐\u{fe0f}"
}

// `gap` is the end of the label, and `rest` is all that follows it.
table Ending | gap: Str | rest: Str {
  no_value   | ""       | ""
  one        | ""       | ": 1"
  long       | ""       | ": Mon to Fri: 9 to 5"
  pasted     | ""       | ":\u{200b} 1"
  french     | " "      | ": 1"
}

data Typed { label: Text, rest: Text }

fn Typed.name(self) -> Text { @label + @rest }

fn Typed.short(self, limit: Int) -> Typed {
  Typed { label: plain_cut(unicode.graphemes(@label).map(one => "{one}"), limit), rest: @rest }
}

fn Typed.has_label_of(self, other: Typed) -> Bool { visible(@label) == visible(other.label) }

// Returns true if `other` is a reason to leave this name's label whole.
fn Typed.clashes(self, other: Typed, limit: Int) -> Bool {
  (short, other_short) = (@short(limit), other.short(limit))
  if not @has_label_of(other) {
    return short.has_label_of(other) or short.has_label_of(other_short)
  }

  not short.has_label_of(other_short)
    or (self != other and visible(short.name()) == visible(other_short.name()))
}

test "only labels are cut, and one is only spared if the picture would mislead" (
  spellings: List<(List<Piece>, List<Ending>)>,
) {
  var names: List<Typed> = [Typed { label: "a", rest: "" }]
  for (pieces, endings) in spellings {
    label = "a" + pieces.first_items(6).map(piece => piece.text).join("")
    for ending in if endings.is_empty() { [Ending.no_value] } else { endings.first_items(3) } {
      typed = Typed { label: label + ending.gap, rest: ending.rest }
      if names.all(other => visible(other.name()) != visible(typed.name())) { names.push(typed) }
    }
  }

  for limit in 2..=8 {
    drawn = drawn_names("X: " + names.map(typed => typed.name()).join(", "), limit)
    expect Set.of(drawn.map(name => visible(name))).size == names.size

    clashing = names.filter(typed => names.any(other => typed.clashes(other, limit)))
    for index, typed in names {
      expect drawn[index].ends_with(typed.rest)
      is_spared = clashing.any(other => typed.has_label_of(other))
      expect drawn[index] == if is_spared { typed.name() } else { typed.short(limit).name() }
    }
  }
}

fn visible(name: Str) -> Text { name.replace("\u{200b}", "").replace("\u{fe0f}", "").trim() }
