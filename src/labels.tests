import ./naming { key_of }
import ./samples { characters_with }

test "a name is cut only if it has more characters than the limit" {
  expect cut("Dashboards", 11) == "Dashboards" and cut("Dashboards", 10) == "Dashboards"
  expect cut("Dashboards", 9) == "Dashboar…"
  expect cut("AI", 2) == "AI" and cut("API", 2) == "A…"
  expect cut("é".repeat(1000), 1000) == "é".repeat(1000)
  expect cut("é".repeat(1001), 1000) == "é".repeat(999) + "…"
}

test "a space before the ellipsis is dropped, unless it's part of a character" {
  expect cut("Priority support", 10) == "Priority…"
  expect cut("Priority support", 11) == "Priority s…"
  expect cut("a \u{301}bc", 3) == "a \u{301}…"

  // The Arabic number sign makes one character with whatever follows it.
  expect cut("a\u{600} bc", 3) == "a\u{600} …"
}

test "no invisible character counts, whether it's a grapheme cluster or part of one" {
  for mark in characters_with("Default_Ignorable_Code_Point") {
    for at in 0..=10 {
      name = "{"Audit logs"[..at]}{mark}{"Audit logs"[at..]}"
      expect cut(name, 10) == name
      expect [2, 7, 8].map(limit => key_of(cut(name, limit))) == ["A…", "Audit…", "Audit l…"]
    }
  }
}

test "a space that an invisible character hid from tidying doesn't count" {
  expect cut("\u{200b} Boards", 2) == "\u{200b} B…"
  expect cut("Boards \u{200b}", 6) == "Boards \u{200b}"
  expect cut("Audit \u{200b} logs", 10) == "Audit \u{200b} logs"
  expect cut("Audit \u{200b} logs", 8) == "Audit \u{200b} l…"
  expect cut("Audit \u{200b} logs", 7) == "Audit…"
}

// README.md gives this as a limit, since the override then runs on into the value.
test "a cut drops a closing direction mark" {
  expect cut("\u{202e}Storage\u{202c}: 100", 4) == "\u{202e}Sto…: 100"
}

test "a label ends at the first colon that a space follows, and only it is counted and cut" {
  expect cut("Storage: 100 GB", 7) == "Storage: 100 GB"
  expect cut("Storage: 100 GB", 6) == "Stora…: 100 GB"
  expect cut("Support hours: Mon to Fri: 9 to 5", 9) == "Support…: Mon to Fri: 9 to 5"
  expect cut("At 9:30 daily: yes", 6) == "At 9:…: yes"
  expect cut("Storage:100 GB", 10) == "Storage:1…" and cut("Storage:", 7) == "Storag…"
  expect cut("Storage:: 1", 7) == "Storag…: 1" and cut(": 100 GB", 2) == ": 100 GB"
  expect cut("Stockage : 1", 9) == "Stockage : 1" and cut("Stockage : 1", 8) == "Stockag…: 1"
  expect cut("Storage:\u{fe0f}\u{200b} 100", 4) == "Sto…:\u{fe0f}\u{200b} 100"
}

// Each is one grapheme cluster, and joins none of the others.
table Sample  | text: Str {
  letter      | "a"
  word        | "b"
  ellipsis    | "…"
  accented    | "q\u{323}\u{301}"
  flag        | "🇫🇷"
  tag_flag    | "🏴\u{e0067}\u{e0062}\u{e0077}\u{e006c}\u{e0073}\u{e007f}"
  family      | "👨\u{200d}👩\u{200d}👧"
  skin_tone   | "👍🏽"
  keycap      | "1\u{fe0f}\u{20e3}"
  conjunct    | "क्षि"
  old_hangul  | "\u{1112}\u{119e}\u{11ab}"
  zero_width  | "\u{200b}"
  soft_hyphen | "\u{ad}"
  direction   | "\u{200f}"
}

const unseen: List<Text> = ["\u{200b}", "\u{ad}", "\u{200f}"]

// Returns a tidy name's characters. A space goes before each `word`, unless it's the first thing
// seen.
fn characters_of(samples: [Sample]) -> List<Text> {
  var characters = List<Text>()
  for sample in samples {
    if sample == :word and plain_length(characters) > 0 { characters.push(" ") }
    characters.push(sample.text)
  }

  characters
}

fn plain_length(characters: [Text]) -> Int { characters.count(one => not unseen.has(one)) }

// This is written from README.md's words, and doesn't have to find where characters end.
pub fn plain_cut(characters: [Text], limit: Int) -> Text {
  if plain_length(characters) <= limit { return characters.join("") }
  var kept = copy characters
  while kept.last() is some(last)
      and (plain_length(kept) >= limit or last == " " or unseen.has(last)) {
    kept.truncate(kept.size - 1)
  }

  kept.join("") + "…"
}

test "a name is cut between its characters, at every limit" (samples: List<Sample>) {
  characters = characters_of(samples)
  for limit in 2..=min(characters.size + 1, 1000) {
    expect cut(characters.join(""), limit) == plain_cut(characters, limit)
  }
}
