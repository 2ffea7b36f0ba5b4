// Shortens items' names, for `--shorten`.
import unicode

// The most characters that a name may have. A character is a grapheme cluster.
pub type Limit = Int where 2 <= it <= 1000

fn cut(name: Str, limit: Limit) -> Text {
  if unicode.grapheme_count(name) <= limit { return name }

  // Tidying leaves no two spaces in a row. One that's only part of a character has to stay.
  start = unicode.first_graphemes(name, limit - 1)
  shorter = unicode.first_graphemes(name, limit - 2)
  (if start == shorter + " " { shorter } else { start }) + "…"
}
