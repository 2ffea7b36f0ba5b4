test "a name is cut only if it has more characters than the limit" {
  expect cut("Dashboards", 11) == "Dashboards" and cut("Dashboards", 10) == "Dashboards"
  expect cut("Dashboards", 9) == "Dashboar…"
  expect cut("AI", 2) == "AI" and cut("API", 2) == "A…"
  expect cut("é".repeat(1000), 1000) == "é".repeat(1000)
  expect cut("é".repeat(1001), 1000) == "é".repeat(999) + "…"
}

test "a space before the ellipsis is dropped, unless it's part of a character" {
  expect cut("Priority support", 10) == "Priority…"
  expect cut("Priority support", 11) == "Priority s…"
  expect cut("a \u{301}bc", 3) == "a \u{301}…"

  // The Arabic number sign makes one character with whatever follows it.
  expect cut("a\u{600} bc", 3) == "a\u{600} …"
}

test "an invisible character counts if it's a grapheme cluster of its own" {
  expect cut("Boards\u{200b}", 6) == "Board…"
  expect cut("Boards\u{200d}", 6) == "Boards\u{200d}"
}

// Each is one character, and joins none of the others.
table Sample | text: Str {
  letter     | "a"
  word       | "b"
  ellipsis   | "…"
  accented   | "q\u{323}\u{301}"
  flag       | "🇫🇷"
  tag_flag   | "🏴\u{e0067}\u{e0062}\u{e0077}\u{e006c}\u{e0073}\u{e007f}"
  family     | "👨\u{200d}👩\u{200d}👧"
  skin_tone  | "👍🏽"
  keycap     | "1\u{fe0f}\u{20e3}"
  conjunct   | "क्षि"
  old_hangul | "\u{1112}\u{119e}\u{11ab}"
}

// Returns a tidy name's characters. A space goes before each `word` but the first.
fn characters_of(samples: [Sample]) -> List<Text> {
  var characters = List<Text>()
  for sample in samples {
    if sample == :word and not characters.is_empty() { characters.push(" ") }
    characters.push(sample.text)
  }

  characters
}

// This is written from the ticket's words, and doesn't have to find where characters end.
fn plain_cut(characters: [Text], limit: Int) -> Text {
  if characters.size <= limit { return characters.join("") }
  characters[..limit - 1].join("").trim_end() + "…"
}

test "a name is cut between its characters, at every limit" (samples: List<Sample>) {
  characters = characters_of(samples)
  for limit in 2..=min(characters.size + 1, 1000) {
    expect cut(characters.join(""), limit) == plain_cut(characters, limit)
  }
}
