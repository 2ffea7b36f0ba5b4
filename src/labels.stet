// Finds one name's label, and cuts it. In "Storage: 10 GB", the label is "Storage".
import unicode
import ./naming { is_blank, is_invisible }

// The most characters that a label may have. A character is a grapheme that can be seen.
pub type Limit = Int where 2 <= it <= 1000

// Returns the name up to the first colon that a space follows, ignoring invisible characters.
pub fn label_of(name: Str) -> Str {
  claim result.size <= name.size and result.bytes == name.bytes[..result.size]
  claim every at in 0..result.size { not name.bytes[at..].starts_with(": ") }

  for at, byte in name.bytes {
    if byte != ':' { continue }
    (_, rest) = unicode.split_prefix_where(name[at + 1..], is_invisible)
    if rest.starts_with(" ") { return name[..at] }
  }

  name
}

// Returns the whole name, with its label cut if that's too long.
pub fn cut(name: Str, limit: Limit) -> Text {
  claim every at in 0..name.size {
    if name.bytes[at..].starts_with(": ") { result.ends_with(name.bytes[at..]) }
  }

  claim if positions_in_label(name).size <= limit { result == name }

  // What's kept of a long label is a number of whole characters.
  claim if positions_in_label(name).size > limit {
    any last in positions_in_label(name)[..limit - 1].last_items(2) {
      result == unicode.first_graphemes(name, last + 1) + "…" + name[label_of(name).size..]
    }
  }

  positions = positions_in_label(name)
  if positions.size <= limit { return name }

  // The ellipsis is one of the characters, and a space just before it is dropped. A label never
  // starts with a space or has two in a row, so what's left still ends with something else.
  room = limit - 1
  ends_with_space = is_blank(graphemes_of(name)[positions[room - 1]])
  kept = if ends_with_space { room - 1 } else { room }
  last = positions[kept - 1]
  unicode.first_graphemes(name, last + 1) + "…" + name[label_of(name).size..]
}

// Returns the positions of the characters that are in the label. They're found in the whole name,
// since a space before the colon counts, and one at a name's end doesn't.
pub fn positions_in_label(name: Str) -> List<Size> {
  end = unicode.grapheme_count(label_of(name))
  character_positions(name).filter(at => at < end)
}

// Returns the position, among the name's graphemes, of each that counts as a character. Invisible
// ones can hide spaces from tidying, so a run of spaces counts once, and not at all at either end.
fn character_positions(name: Str) -> List<Size> {
  // Each grapheme that shows something counts, once and in order. Any other that counts is a space.
  claim every at, grapheme in graphemes_of(name) { is_blank(grapheme) or result.has(at) }
  claim every at in result {
    at < graphemes_of(name).size and takes_room(graphemes_of(name)[at])
  }

  claim every index in 1..result.size { result[index - 1] < result[index] }

  graphemes = graphemes_of(name)
  var positions = List<Size>(), space: Size? = none
  for at, grapheme in graphemes {
    invariant every earlier in positions {
      earlier < (space else at) and takes_room(graphemes[earlier])
    }

    invariant if space is some(earlier) { earlier < at and takes_room(graphemes[earlier]) }

    if not is_blank(grapheme) {
      if space.take() is some(before) { positions.push(before) }
      positions.push(at)
    } else if grapheme.has(' ') and not positions.is_empty() {
      space = at
    }
  }

  positions
}

spec fn takes_room(grapheme: Str) -> Bool { not is_blank(grapheme) or grapheme.has(' ') }

fn graphemes_of(name: Str) -> List<Str> { unicode.graphemes(name).list() }
