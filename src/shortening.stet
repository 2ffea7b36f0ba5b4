// Shortens items' names, for `--shorten`.
import unicode
import ./catalog { Catalog, Item, key_of }

// The most characters that a name may have. A character is a grapheme cluster.
pub type Limit = Int where 2 <= it <= 1000

// A name stays whole if it could otherwise be taken for another item's.
pub fn apply(take listed: Catalog, limit: Limit) -> Catalog {
  owners = owners_of_readings(listed.items, limit)
  var items = List<Item>()
  for index, item in listed.items {
    short = cut(item.name, limit)
    name = if owners[reading_of(short)] == index { short } else { item.name }
    items.push(Item { name, groups: item.groups })
  }

  Catalog { groups: listed.groups, items }
}

// Says which item's name, whole or cut, has each reading. It's none if several items' names do.
fn owners_of_readings(items: [Item], limit: Limit) -> Map<Text, Size?> {
  var owners = Map<Text, Size?>()
  for index, item in items {
    for name in [item.name, cut(item.name, limit)] {
      edit owner = owners.get_or_insert(reading_of(name), index)
      if owner != index { owner = none }
    }
  }

  owners
}

// A non-joiner, which is common inside Persian words, shows nothing once the next letter is gone.
fn reading_of(name: Str) -> Text { key_of(name).replace("\u{200c}…", "…") }

fn cut(name: Str, limit: Limit) -> Text {
  if unicode.grapheme_count(name) <= limit { return name }

  // Tidying leaves no two spaces in a row. One that's only part of a character has to stay.
  start = unicode.first_graphemes(name, limit - 1)
  shorter = unicode.first_graphemes(name, limit - 2)
  (if start == shorter + " " { shorter } else { start }) + "…"
}
