test "the usual marks are known in any case, with spaces, invisible characters or U+FE0F" {
  (words, meaning) = each(
    ("yes y true \u{2713} \u{2714} \u{2705}", Meaning.yes),
    ("no n false n/a - \u{2013} \u{2014} \u{2715} \u{2717} \u{2718} \u{274c}", Meaning.no),
    ("x \u{d7}", Meaning.unclear),
    ("0 1 yes! yes* na none -- xx ja \u{2212} \u{2611} \u{2714}\u{2714}", Meaning.value),
  )
  marks = Marks.of([], [])
  for word in unicode.words(words) {
    spellings: List<Text> = [
      word,
      unicode.upper(word),
      "\u{a0}{word}\u{fe0f}\n",
      "\u{200b}{word}\u{ad}",
    ]
    for cell in spellings { expect marks.meaning(cell) == meaning }
  }
}

// The last word's case only folds rightly once its accents are in order.
test "the text and emoji selectors, anywhere in a cell or a given word, don't change the mark" {
  word = each("✔", "✅", "❌", "×", "–", "n/a", "☑", "❤\u{200d}🔥", "α\u{345}\u{301}")
  selector = each("\u{fe0e}", "\u{fe0f}")
  usual = Marks.of([], [])
  for at in 0..=word.size {
    other = "{word.slice(0, at) else continue}{selector}{word[at..]}"
    expect usual.meaning(other) == usual.meaning(word)
    expect Marks.of([word], []).meaning(other) == :yes
    expect Marks.of([], [other]).meaning(word) == :no
  }
}

test "a cell that shows nothing is a no" {
  expect Marks.of(["x"], []).meaning(each("", " \n", "\u{200b}", "\u{fe0f}")) == :no
}

test "a given word overrides the usual meaning, and leaves the other marks alone" {
  marks = Marks.of(["X", "1", "-", "1"], ["0", "Y", "0"])
  expect ["x", "1", "-", "yes"].all(cell => marks.meaning(cell) == :yes)
  expect ["0", "y", "no", ""].all(cell => marks.meaning(cell) == :no)
  expect marks.meaning("×") == :unclear and marks.meaning("10") == :value
}

test "two spellings of a word are one mark, which can't be both a yes and a no" {
  (one, other) = each(
    ("S\u{cd}", "si\u{301}"),
    ("ДА", "да"),
    ("gemäß", "GEMÄSS"),
    ("\u{2611}\u{fe0f}", "\u{2611}"),
    (" add  on", "Add\u{200b}\u{a0}on"),
  )
  expect Marks.of([one], []).meaning(other) == :yes
  expect Marks.of([], [other]).meaning(one) == :no
  expect Marks.of(["a", one], ["b", other]) fails WrongWord { .. }
}

test "a blank word is refused" {
  word = each("", " ", "\u{200b}", "\u{fe0f}")
  expect Marks.of([word], []) fails WrongWord { message: "--yes: the word is blank" }
  expect Marks.of([], [word]) fails WrongWord { message: "--no: the word is blank" }
}
