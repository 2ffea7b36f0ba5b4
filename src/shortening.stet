// Shortens items' names, for `--shorten`.
import unicode
import ./catalog { Catalog, Item, is_blank, key_of }

// The most characters that a name may have. A character is a grapheme cluster that can be seen.
pub type Limit = Int where 2 <= it <= 1000

// A name stays whole if it could otherwise be taken for another item's.
pub fn apply(take listed: Catalog, limit: Limit) -> Catalog {
  // Only items' names change.
  claim result.groups == listed.groups and result.items.size == listed.items.size
  claim every index, item in listed.items { result.items[index].groups == item.groups }

  // Whatever follows a colon and a space is still there, exactly as it was.
  claim every index, item in listed.items {
    every at in 0..item.name.size {
      if item.name.bytes[at..].starts_with(": ") {
        result.items[index].name.ends_with(item.name.bytes[at..])
      }
    }
  }

  // A name that's short enough is drawn whole.
  claim every index, item in listed.items {
    if counted(item.name).size <= limit { result.items[index].name == item.name }
  }

  // Every other is cut, unless it would then read like another.
  claim every index, item in listed.items {
    result.items[index].name == item.name or result.items[index].name == cut(item.name, limit)
  }

  claim every index, item in listed.items {
    result.items[index].name == cut(item.name, limit) or any other in 0..listed.items.size {
      other != index
        and can_read_as(listed.items[other].name, limit, reading_of(cut(item.name, limit)))
    }
  }

  // Two names are never drawn as one.
  claim if listed.items.all_distinct(item => key_of(item.name)) {
    result.items.all_distinct(item => key_of(item.name))
  }

  owners = owners_of_readings(listed.items, limit)
  var items = List<Item>()
  for index, item in listed.items {
    invariant every earlier, drawn in items {
      drawn.name == listed.items[earlier].name or owners[reading_of(drawn.name)] == earlier
    }

    short = cut(item.name, limit)
    name = if owners[reading_of(short)] == index { short } else { item.name }
    items.push(Item { name, groups: item.groups })
  }

  Catalog { groups: listed.groups, items }
}

// Says which item's name, whole or cut, has each reading. It's none if several items' names do.
fn owners_of_readings(items: [Item], limit: Limit) -> Map<Text, Size?> {
  claim every index, item in items {
    is_held(result, reading_of(item.name), index)
      and is_held(result, reading_of(cut(item.name, limit)), index)
  }

  claim every reading, owner in result {
    every index in 0..items.size {
      owner == index or any other in 0..items.size {
        other != index and can_read_as(items[other].name, limit, reading)
      }
    }
  }

  var owners = Map<Text, Size?>()
  for index, item in items {
    invariant every earlier in 0..index {
      is_held(owners, reading_of(items[earlier].name), earlier)
        and is_held(owners, reading_of(cut(items[earlier].name, limit)), earlier)
    }

    add_owner(edit owners, reading_of(item.name), index)
    add_owner(edit owners, reading_of(cut(item.name, limit)), index)
  }

  owners
}

fn add_owner(edit owners: Map<Text, Size?>, reading: Text, index: Size) {
  edit owner = owners.get_or_insert(reading, index)
  if owner != index { owner = none }
}

spec fn is_held(owners: Map<Text, Size?>, reading: Text, index: Int) -> Bool {
  owners.has(reading) and (owners[reading] is none or owners[reading] == index)
}

spec fn can_read_as(name: Str, limit: Limit, reading: Text) -> Bool {
  reading_of(name) == reading or reading_of(cut(name, limit)) == reading
}

// A non-joiner, which is common inside Persian words, shows nothing once the next letter is gone.
fn reading_of(name: Str) -> Text { key_of(name).replace("\u{200c}…", "…") }

fn cut(name: Str, limit: Limit) -> Text {
  // What's kept of a long name is a number of whole characters.
  claim if counted(name).size > limit {
    any last in counted(name)[..limit - 1].last_items(2) {
      result == unicode.first_graphemes(name, last + 1) + "…"
    }
  }

  places = counted(name)
  if places.size <= limit { return name }

  // Neither the first character nor two in a row are spaces.
  is_space = is_blank(clusters_of(name)[places[limit - 2]])
  unicode.first_graphemes(name, places[if is_space { limit - 3 } else { limit - 2 }] + 1) + "…"
}

// Returns the position of each grapheme cluster that counts as a character. Invisible ones can hide
// spaces from tidying, so a run of spaces counts once, and not at all at either end.
fn counted(name: Str) -> List<Size> {
  // Each cluster that shows something counts, once and in order. Any other that counts is a space.
  claim every at, cluster in clusters_of(name) { is_blank(cluster) or result.has(at) }
  claim every at in result {
    at < clusters_of(name).size and takes_room(clusters_of(name)[at])
  }

  claim every index in 1..result.size { result[index - 1] < result[index] }

  clusters = clusters_of(name)
  var places = List<Size>(), space: Size? = none
  for at, cluster in clusters {
    invariant every place in places { place < (space else at) and takes_room(clusters[place]) }
    invariant if space is some(place) { place < at and takes_room(clusters[place]) }

    if not is_blank(cluster) {
      if space.take() is some(before) { places.push(before) }
      places.push(at)
    } else if cluster.has(' ') and not places.is_empty() {
      space = at
    }
  }

  places
}

spec fn takes_room(cluster: Str) -> Bool { not is_blank(cluster) or cluster.has(' ') }

fn clusters_of(name: Str) -> List<Str> { unicode.graphemes(name).list() }
