import ./list { parse }
import ./samples { characters_with }

test "a name is cut only if it has more characters than the limit" {
  expect cut("Dashboards", 11) == "Dashboards" and cut("Dashboards", 10) == "Dashboards"
  expect cut("Dashboards", 9) == "Dashboar…"
  expect cut("AI", 2) == "AI" and cut("API", 2) == "A…"
  expect cut("é".repeat(1000), 1000) == "é".repeat(1000)
  expect cut("é".repeat(1001), 1000) == "é".repeat(999) + "…"
}

test "a space before the ellipsis is dropped, unless it's part of a character" {
  expect cut("Priority support", 10) == "Priority…"
  expect cut("Priority support", 11) == "Priority s…"
  expect cut("a \u{301}bc", 3) == "a \u{301}…"

  // The Arabic number sign makes one character with whatever follows it.
  expect cut("a\u{600} bc", 3) == "a\u{600} …"
}

test "no invisible character counts, whether it's a grapheme cluster or part of one" {
  for mark in characters_with("Default_Ignorable_Code_Point") {
    for at in 0..=10 {
      name = "{"Audit logs"[..at]}{mark}{"Audit logs"[at..]}"
      expect cut(name, 10) == name
      expect [2, 7, 8].map(limit => key_of(cut(name, limit))) == ["A…", "Audit…", "Audit l…"]
    }
  }
}

test "a space that an invisible character hid from tidying doesn't count" {
  expect cut("\u{200b} Boards", 2) == "\u{200b} B…"
  expect cut("Boards \u{200b}", 6) == "Boards \u{200b}"
  expect cut("Audit \u{200b} logs", 10) == "Audit \u{200b} logs"
  expect cut("Audit \u{200b} logs", 8) == "Audit \u{200b} l…"
  expect cut("Audit \u{200b} logs", 7) == "Audit…"
}

// README.md gives this as a limit, since the override then runs on into the value.
test "a cut drops a closing direction mark" {
  expect cut("\u{202e}Storage\u{202c}: 100", 4) == "\u{202e}Sto…: 100"
}

// Each is one grapheme cluster, and joins none of the others.
table Sample  | text: Str {
  letter      | "a"
  word        | "b"
  ellipsis    | "…"
  accented    | "q\u{323}\u{301}"
  flag        | "🇫🇷"
  tag_flag    | "🏴\u{e0067}\u{e0062}\u{e0077}\u{e006c}\u{e0073}\u{e007f}"
  family      | "👨\u{200d}👩\u{200d}👧"
  skin_tone   | "👍🏽"
  keycap      | "1\u{fe0f}\u{20e3}"
  conjunct    | "क्षि"
  old_hangul  | "\u{1112}\u{119e}\u{11ab}"
  zero_width  | "\u{200b}"
  soft_hyphen | "\u{ad}"
  direction   | "\u{200f}"
}

const unseen: List<Text> = ["\u{200b}", "\u{ad}", "\u{200f}"]

// Returns a tidy name's characters. A space goes before each `word`, unless it's the first thing
// seen.
fn characters_of(samples: [Sample]) -> List<Text> {
  var characters = List<Text>()
  for sample in samples {
    if sample == :word and plain_length(characters) > 0 { characters.push(" ") }
    characters.push(sample.text)
  }

  characters
}

fn plain_length(characters: [Text]) -> Int { characters.count(one => not unseen.has(one)) }

// This is written from the tickets' words, and doesn't have to find where characters end.
fn plain_cut(characters: [Text], limit: Int) -> Text {
  if plain_length(characters) <= limit { return characters.join("") }
  var kept = copy characters
  while kept.last() is some(last)
      and (plain_length(kept) >= limit or last == " " or unseen.has(last)) {
    kept.truncate(kept.size - 1)
  }

  kept.join("") + "…"
}

test "a name is cut between its characters, at every limit" (samples: List<Sample>) {
  characters = characters_of(samples)
  for limit in 2..=min(characters.size + 1, 1000) {
    expect cut(characters.join(""), limit) == plain_cut(characters, limit)
  }
}

fn drawn_names(input: Str, limit: Limit) -> List<Text> {
  apply(parse(input), limit).items.map(item => item.name)
}

test "items are shortened, and keep their groups, whose names stay whole" {
  expect apply(parse("Enterprise: Boards, AI\nEducation: AI, Timeline\n: Roadmap"), 4)
    == parse("Enterprise: Boa…, AI\nEducation: AI, Tim…\n: Roa…")
}

test "a label ends at the first colon that a space follows, and only it is counted and cut" {
  expect cut("Storage: 100 GB", 7) == "Storage: 100 GB"
  expect cut("Storage: 100 GB", 6) == "Stora…: 100 GB"
  expect cut("Support hours: Mon to Fri: 9 to 5", 9) == "Support…: Mon to Fri: 9 to 5"
  expect cut("At 9:30 daily: yes", 6) == "At 9:…: yes"
  expect cut("Storage:100 GB", 10) == "Storage:1…" and cut("Storage:", 7) == "Storag…"
  expect cut("Storage:: 1", 7) == "Storag…: 1" and cut(": 100 GB", 2) == ": 100 GB"
  expect cut("Stockage : 1", 9) == "Stockage : 1" and cut("Stockage : 1", 8) == "Stockag…: 1"
  expect cut("Storage:\u{fe0f}\u{200b} 100", 4) == "Sto…:\u{fe0f}\u{200b} 100"
}

test "only the labels that would become alike stay whole, whatever their values" {
  input = "X: Storage per seat: 1, Scheduled reminders\nY: Storage per team: 2, Storage per seat"
  expect drawn_names(input, 13)
    == ["Storage per seat: 1", "Scheduled re…", "Storage per team: 2", "Storage per seat"]
  expect drawn_names(input, 14)
    == ["Storage per s…: 1", "Scheduled rem…", "Storage per t…: 2", "Storage per s…"]
  expect drawn_names("X: Auto…: 1, Automations: 2", 5) == ["Auto…: 1", "Automations: 2"]
}

test "a label's spellings are cut alike, and each keeps its own invisible characters" {
  expect drawn_names("X: ⭐ Priority: 1, ⭐\u{fe0f} Pri\u{ad}ority: 2, ⭐ Priority : 3", 7)
    == ["⭐ Prio…: 1", "⭐\u{fe0f} Pri\u{ad}o…: 2", "⭐ Prio…: 3"]
}

test "a label stays whole if its items would become one, or be cut in different places" {
  names = each<List<Text>>(
    ["Storage: 1", "Storage : 1", "Storage: 2"],
    ["Seat: 1", "Seat : 2"],
    ["🇫🇷 Support: 1", "🇫\u{fe0f}🇷 Support: 2"],
  )
  expect drawn_names("X: " + names.join(", "), 4) == names
}

test "a name stays whole if another was typed as its short form, before or after it" {
  expect drawn_names("X: Auto…, Automations", 5) == ["Auto…", "Automations"]
  expect drawn_names("X: Automations, Auto…", 5) == ["Automations", "Auto…"]
  expect drawn_names("X: Automations, Auto", 5) == ["Auto…", "Auto"]
  expect drawn_names("X: Auto…\u{200b}", 5) == ["Auto…\u{200b}"]
  expect drawn_names("X: Auto…\u{200b}, Automations", 5) == ["Auto…\u{200b}", "Automations"]
}

test "short forms that differ only in what can't be seen are alike" {
  names = each<List<Text>>(
    ["Plan\u{200b}ning", "Planned"],
    ["Plans\u{200d} A", "Plans B"],
    ["⭐ Priority", "⭐\u{fe0f} Prices"],
    ["⭐\u{fe0e} Priority", "⭐ Pri…"],
    ["برنام\u{200c}ها و", "برنامک ها"],
  )
  expect drawn_names("X: " + names.join(", "), 6) == names
}

test "short forms that differ in a flag's tags aren't alike" {
  england = "🏴\u{e0067}\u{e0062}\u{e0065}\u{e006e}\u{e0067}\u{e007f}"
  wales = "🏴\u{e0067}\u{e0062}\u{e0077}\u{e006c}\u{e0073}\u{e007f}"
  expect drawn_names("X: {england} law, {wales} law", 2) == ["{england}…", "{wales}…"]
}

// There are few enough pieces that labels often start alike.
table Piece | text: Str {
  letter    | "a"
  word      | " b"
  ellipsis  | "…"
  unseen    | "\u{200b}"
  time      | ":3"
  star      | "⭐"
  emoji     | "⭐\u{fe0f}"
}

// `gap` is the end of the label, and `rest` is all that follows it.
table Ending | gap: Str | rest: Str {
  no_value   | ""       | ""
  one        | ""       | ": 1"
  long       | ""       | ": Mon to Fri: 9 to 5"
  pasted     | ""       | ":\u{200b} 1"
  french     | " "      | ": 1"
}

data Typed { label: Text, rest: Text }

fn Typed.name(self) -> Text { @label + @rest }

fn Typed.short(self, limit: Int) -> Typed {
  Typed { label: plain_cut(unicode.graphemes(@label).map(one => "{one}"), limit), rest: @rest }
}

fn Typed.has_label_of(self, other: Typed) -> Bool { visible(@label) == visible(other.label) }

// Returns true if `other` is a reason to leave this name's label whole.
fn Typed.clashes(self, other: Typed, limit: Int) -> Bool {
  (short, other_short) = (@short(limit), other.short(limit))
  if not @has_label_of(other) {
    return short.has_label_of(other) or short.has_label_of(other_short)
  }

  not short.has_label_of(other_short)
    or (self != other and visible(short.name()) == visible(other_short.name()))
}

test "only labels are cut, and one is only spared if the picture would mislead" (
  spellings: List<(List<Piece>, List<Ending>)>,
) {
  var names: List<Typed> = [Typed { label: "a", rest: "" }]
  for (pieces, endings) in spellings {
    label = "a" + pieces.first_items(6).map(piece => piece.text).join("")
    for ending in if endings.is_empty() { [Ending.no_value] } else { endings.first_items(3) } {
      typed = Typed { label: label + ending.gap, rest: ending.rest }
      if names.all(other => visible(other.name()) != visible(typed.name())) { names.push(typed) }
    }
  }

  for limit in 2..=8 {
    drawn = drawn_names("X: " + names.map(typed => typed.name()).join(", "), limit)
    expect Set.of(drawn.map(name => visible(name))).size == names.size

    clashing = names.filter(typed => names.any(other => typed.clashes(other, limit)))
    for index, typed in names {
      expect drawn[index].ends_with(typed.rest)
      is_spared = clashing.any(other => typed.has_label_of(other))
      expect drawn[index] == if is_spared { typed.name() } else { typed.short(limit).name() }
    }
  }
}

fn visible(name: Str) -> Text { name.replace("\u{200b}", "").replace("\u{fe0f}", "").trim() }
