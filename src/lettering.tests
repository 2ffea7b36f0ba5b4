import ./arial
import ./samples { characters_with }

test "a long name wraps at its spaces, and a long word is kept whole" {
  expect caption("Boards", :item).lines == ["Boards"]
  expect caption("Single sign-on with automatic provisioning", :item).lines
    == ["Single sign-on with", "automatic provisioning"]

  word = caption("W".repeat(40), :item)
  expect word.lines.size == 1 and word.extent.width >= 40 * 13
}

test "no ASCII character is wider in Arial than its estimate" {
  style = each(Style.all)
  for letter in 0x20..0x7f {
    run = "{Char(u8(letter))}".repeat(1000)
    expect F64(text_width(run, style)) >= arial.width(run, F64(style.font_size), style != :item)
  }
}

test "no Latin, Greek or Cyrillic letter or symbol is wider in Arial than its estimate" {
  style = each(Style.all)
  too_wide = arial.beyond_ascii.filter(letter => {
    run = "{letter}".repeat(1000)
    F64(text_width(run, style)) < arial.width(run, F64(style.font_size), style != :item)
  })

  expect too_wide == []
}

// Noto Color Emoji's pictures are just under 1.25 times as wide as the font's size.
test "every emoji gets a picture's width, even if it's plain text without its selector" {
  for base in characters_with("Emoji") {
    emoji = if base <= '~' { "{base}\u{fe0f}\u{20e3}" } else { "{base}\u{fe0f}" }
    expect text_width(emoji.repeat(100), :item) >= 125 * Style.item.font_size
  }
}

test "wide characters get more room, and accents none" {
  expect text_width("日本語", :item) >= 3 * 13
  expect text_width("q\u{301}", :item) == text_width("q", :item)
}

// These widths were measured in a browser.
test "keycap emoji and a run of wide letters fit their cards" {
  expect caption("1\u{fe0f}\u{20e3}".repeat(3), :item).extent.width >= 49
  expect caption("æ".repeat(11), :item).extent.width >= 127
}

test "a few items make one column, and many make a squarish block" {
  expect block(["a", "b", "c"]).cards.all(card => card.rect.left == 0)

  extent = block(List.filled_by(200, n => "Feature {n}")).extent
  expect extent.height <= extent.width <= 2 * extent.height
}

test "cards hold their names, stay in their block and don't overlap" (word_counts: List<u8>) {
  set_time_limit(120s)
  names = word_counts.map(count => "a" + " word".repeat(Int(count) % 20))
  Block { cards, extent } = block(names)
  expect cards.map(card => card.caption.lines.join(" ")) == names
  for index, card in cards {
    rect = card.rect
    expect rect.width >= card.caption.extent.width and rect.height >= card.caption.extent.height
    expect rect.left >= 0 and rect.right() <= extent.width
    expect rect.top >= 0 and rect.bottom() <= extent.height
    expect cards[..index].all(
      other => other.rect.right() < rect.left or other.rect.bottom() < rect.top
    )
  }
}
