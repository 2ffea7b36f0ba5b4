// Works out how much room names take, and sets a cluster's items as a block of cards.
import unicode
import unicode/wrapping
import ./geometry { Extent, Rect }
import ./naming { is_invisible }

// All in pixels.
pub table Style | font_size: Int | line_height: Int | wrap_width: Int | pad_x: Int | pad_y: Int {
  item          | 13             | 16               | 150             | 9          | 4
  group         | 13             | 16               | 190             | 10         | 2
  title         | 20             | 26               | 640             | 0          | 0
}

const card_gap = 4

// A block is a single column until it's taller than this.
const short_block_height = 150

// A name, broken into lines. `extent` includes the style's padding.
pub data Caption { lines: List<Text>, is_right_to_left: Bool, extent: Extent }

pub data Card { caption: Caption, rect: Rect }

// Cards are placed relative to the block's top left corner.
pub data Block { cards: List<Card>, extent: Extent }

pub fn caption(name: Str, style: Style) -> Caption {
  lines = wrapping.at_spaces(name, F64(style.wrap_width), word => F64(text_width(word, style)))
  var width = 0
  for line in lines { width = max(width, text_width(line, style)) }
  height = lines.size * style.line_height
  Caption {
    lines,
    is_right_to_left: is_right_to_left(name),
    extent: Extent { width: width + 2 * style.pad_x, height: height + 2 * style.pad_y },
  }
}

// This stroke stretches an Arabic word. Unicode gives it no script, since others borrow it.
const tatweel: Char = '\u{640}'

// Unicode counts this one emoji, ℹ, as a letter.
const information_emoji: Char = '\u{2139}'

// The first letter that can be seen decides.
fn is_right_to_left(name: Str) -> Bool {
  for c in name.chars {
    if unicode.is_letter(c) and c != information_emoji and not is_invisible(c) {
      return c == tatweel or unicode.script(c) is :hebrew | :arabic
    }
  }

  false
}

// Sets the names in as few columns as keep the block from being much taller than it's wide.
pub fn block(names: [Text]) -> Block {
  // Each name has one card.
  claim result.cards.size == names.size
  claim every index, card in result.cards { card.caption == caption(names[index], :item) }

  captions = names.map(name => caption(name, :item))
  for columns in 1..captions.size {
    candidate = in_columns(captions, columns)
    if candidate.extent.height <= max(candidate.extent.width, short_block_height) {
      return candidate
    }
  }

  in_columns(captions, max(captions.size, 1))
}

fn in_columns(captions: [Caption], columns: Int) -> Block {
  claim result.cards.map(card => card.caption) == captions

  var widths = List.filled(columns, 0)
  for index, each in captions {
    widths[index % columns] = max(widths[index % columns], each.extent.width)
  }

  var cards = List<Card>(), top = 0
  for row in captions.chunks(columns) {
    invariant cards.map(card => card.caption) + _rest.remaining().flat_map(chunk => chunk)
      == captions

    spec above = cards.map(card => card.caption)
    var left = 0, height = 0
    for each in row { height = max(height, each.extent.height) }
    for column, each in row {
      invariant cards.map(card => card.caption) == above + row[..column]

      cards.push(Card { caption: each, rect: Rect { left, top, width: widths[column], height } })
      left += widths[column] + card_gap
    }

    top += height + card_gap
  }

  Block {
    cards,
    extent: Extent { width: widths.sum() + (columns - 1) * card_gap, height: top - card_gap },
  }
}

// The viewer chooses the font, so this is an estimate: Arial's widths, rounded up.
fn text_width(text: Str, style: Style) -> Int {
  var percent = 0
  for grapheme in unicode.graphemes(text) { percent += grapheme_percent_of_em(grapheme) }
  is_bold = style != :item
  (percent * style.font_size * (if is_bold { 112 } else { 100 })).ceil_div(100 * 100)
}

// An emoji, or an East Asian character.
const wide_percent_of_em = 125

// A selector or a keycap turns a narrow character into an emoji.
fn grapheme_percent_of_em(grapheme: Str) -> Int {
  var percent = 0
  for c in grapheme.chars {
    percent += percent_of_em(c)
    if c is '\u{fe0f}' | '\u{20e3}' { percent = max(percent, wide_percent_of_em) }
  }

  percent
}

fn percent_of_em(c: Char) -> Int {
  match c {
    'i' | 'j' | 'l' | '\'' => 25
    ' ' | ',' | '.' | '/' | 'I' | '\\' | '|' => 28
    '!' | ':' | ';' | '[' | ']' | 'f' | 't' => 30
    '(' | ')' | '-' | '`' | 'r' | '{' | '}' => 36
    '"' => 43
    'm' | 'M' => 84
    '%' | '@' | 'W' => 102
    'w' | '&' => 73
    'G' | 'O' | 'Q' => 78
    'A'..='Z' => 76
    '+' | '<' | '=' | '>' | '~' => 59
    ' '..='~' => 56
    'ŵ' | 'ẁ' | 'ẃ' | 'ẅ' | 'ψ' | 'ω' | 'ώ' | 'ф' | 'ш' | 'щ' | 'ы' | 'ю' | 'њ' => 84
    'æ' | 'ǽ' | 'œ' | 'љ' => 95
    'Љ' | '₧' | '№' | '☺' | '☻' => 110
    else => percent_of_em_beyond_ascii(c)
  }
}

fn percent_of_em_beyond_ascii(c: Char) -> Int {
  match unicode.char_width(c) {
    0 => 0
    2 => wide_percent_of_em
    else => if unicode.is_lower(c) { 70 } else { 102 }
  }
}
