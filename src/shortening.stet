// Decides which items' labels are cut, for `--shorten`, and which stay whole.
import ./catalog { Catalog, Item }
import ./labels { Limit, cut, label_of, positions_in_label }
import ./naming { key_of }

// A label stays whole, in all of its items, if cutting it would mislead.
pub fn apply(take listed: Catalog, limit: Limit) -> Catalog {
  // Only items' names change.
  claim result.groups == listed.groups and result.items.size == listed.items.size
  claim every index, item in listed.items { result.items[index].groups == item.groups }

  // Whatever follows a colon and a space is still there, exactly as it was.
  claim every index, item in listed.items {
    every at in 0..item.name.size {
      if item.name.bytes[at..].starts_with(": ") {
        result.items[index].name.ends_with(item.name.bytes[at..])
      }
    }
  }

  // A label that's short enough is drawn whole.
  claim every index, item in listed.items {
    if positions_in_label(item.name).size <= limit { result.items[index].name == item.name }
  }

  // Every other is cut, unless one of its items clashes with another item.
  claim every index, item in listed.items {
    result.items[index].name == item.name or result.items[index].name == cut(item.name, limit)
  }

  claim every index, item in listed.items {
    result.items[index].name == cut(item.name, limit)
      or has_clash(candidates_of(listed.items, limit), label_key(item.name))
  }

  // If a label is cut, exactly the items that have that label are drawn with it.
  claim every index, item in listed.items {
    every other, drawn in result.items {
      if result.items[index].name != item.name {
        (reading_of(label_key(drawn.name)) == reading_of(label_key(result.items[index].name)))
          == (label_key(listed.items[other].name) == label_key(item.name))
      }
    }
  }

  // Two names are never drawn as one.
  claim if listed.has_distinct_items() { result.has_distinct_items() }

  candidates = candidates_of(listed.items, limit)
  spared = spared_labels(candidates)
  var items = List<Item>()
  for index, item in listed.items {
    invariant every earlier, drawn in items {
      drawn.name
        == if spared.has(candidates[earlier].label.key) {
          listed.items[earlier].name
        } else {
          candidates[earlier].short
        }
    }

    candidate = candidates[index]
    name = if spared.has(candidate.label.key) { item.name } else { candidate.short }
    items.push(Item { name, groups: item.groups })
  }

  Catalog { groups: listed.groups, items }
}

// `short` is the name that an item would get, if its label isn't spared.
data Candidate { short: Text, label: Readings, name: Readings }

// `key` says which label or name this is. The others say how it reads when it's whole, and cut.
data Readings { key: Text, whole: Text, short: Text }

fn candidates_of(items: [Item], limit: Limit) -> List<Candidate> {
  items.map(item => {
    short = cut(item.name, limit)
    (label, name) = (label_key(item.name), key_of(item.name))
    Candidate {
      short,
      label: Readings { key: label, whole: reading_of(label), short: reading_of(label_key(short)) },
      name: Readings { key: name, whole: name, short: key_of(short) },
    }
  })
}

// Names can clash even where their labels don't, as "Storage: 1" and "Storage : 1" do.
fn spared_labels(candidates: [Candidate]) -> Set<Text> {
  claim every one in candidates {
    every other in candidates {
      if clashes(one.label, other.label) or clashes(one.name, other.name) {
        result.has(one.label.key)
      }
    }
  }

  claim every label in result { has_clash(candidates, label) }

  var spared = clashing_keys(candidates.map(one => one.label))
  spec clashing_labels = spared
  clashing_names = clashing_keys(candidates.map(one => one.name))
  for one in candidates {
    invariant every key in clashing_labels { spared.has(key) }

    if clashing_names.has(one.name.key) { spared.add(one.label.key) }
  }

  spared
}

spec fn has_clash(candidates: [Candidate], label: Text) -> Bool {
  any one in candidates {
    one.label.key == label and any other in candidates {
      clashes(one.label, other.label) or clashes(one.name, other.name)
    }
  }
}

// Labels are compared as names are.
fn label_key(name: Str) -> Text { key_of(label_of(name)) }

// A non-joiner, which is common inside Persian words, shows nothing once the next letter is gone.
fn reading_of(key: Str) -> Text { key.replace("\u{200c}…", "…") }

// Two spellings of one label can be cut differently, if an invisible character splits a grapheme.
spec fn clashes(one: Readings, other: Readings) -> Bool {
  if one.key == other.key { return one.short != other.short }
  one.short == other.whole or one.short == other.short
}

fn clashing_keys(all: [Readings]) -> Set<Text> {
  claim every one in all {
    every other in all {
      if clashes(one, other) { result.has(one.key) }
    }
  }

  claim every key in result {
    any one in all {
      one.key == key and any other in all { clashes(one, other) }
    }
  }

  owners = owners_of_readings(all)
  var keys = Set<Text>(), first_cuts = Map<Text, Text>()
  for index, one in all {
    invariant every key, short in first_cuts {
      any first in all { first.key == key and first.short == short }
    }

    invariant every earlier in all[..index] {
      first_cuts.has(earlier.key)
        and (keys.has(earlier.key)
          or (first_cuts[earlier.key] == earlier.short and owners[earlier.short] == earlier.key))
    }

    invariant every key in keys {
      any first in all {
        first.key == key and any other in all { clashes(first, other) }
      }
    }

    first_cut = first_cuts.get_or_insert(one.key, one.short)
    if first_cut != one.short or owners[one.short] is none { keys.add(one.key) }
  }

  keys
}

// Says which key has each reading, whole or cut. It's none if several keys do.
fn owners_of_readings(all: [Readings]) -> Map<Text, Text?> {
  claim every one in all {
    is_held(result, one.whole, one.key) and is_held(result, one.short, one.key)
  }

  claim every reading, owner in result {
    every key: Text {
      owner == key or any other in all {
        other.key != key and (other.whole == reading or other.short == reading)
      }
    }
  }

  var owners = Map<Text, Text?>()
  for one in all {
    add_owner(edit owners, one.whole, one.key)
    add_owner(edit owners, one.short, one.key)
  }

  owners
}

fn add_owner(edit owners: Map<Text, Text?>, reading: Text, key: Text) {
  edit owner = owners.get_or_insert(reading, key)
  if owner != key { owner = none }
}

spec fn is_held(owners: Map<Text, Text?>, reading: Text, key: Text) -> Bool {
  owners.has(reading) and (owners[reading] is none or owners[reading] == key)
}
