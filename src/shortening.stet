// Decides which items' labels are cut, for `--shorten`, and which stay whole.
import ./catalog { Catalog, Item }
import ./labels { Limit, cut, label_of, positions_in_label }
import ./naming { key_of }

// A label stays whole, in all of its items, if cutting it would mislead.
pub fn apply(take listed: Catalog, limit: Limit) -> Catalog {
  // Only items' names change.
  claim result.groups == listed.groups and result.items.size == listed.items.size
  claim every index, item in listed.items { result.items[index].groups == item.groups }

  // Whatever follows a colon and a space is still there, exactly as it was.
  claim every index, item in listed.items {
    every at in 0..item.name.size {
      if item.name.bytes[at..].starts_with(": ") {
        result.items[index].name.ends_with(item.name.bytes[at..])
      }
    }
  }

  // A label that's short enough is drawn whole.
  claim every index, item in listed.items {
    if positions_in_label(item.name).size <= limit { result.items[index].name == item.name }
  }

  // Every other is cut, unless one of its items clashes with another item.
  claim every index, item in listed.items {
    result.items[index].name == item.name or result.items[index].name == cut(item.name, limit)
  }

  claim every index, item in listed.items {
    result.items[index].name == cut(item.name, limit)
      or has_clash(candidates_of(listed.items, limit), label_key_of(item.name))
  }

  // If a label is cut, exactly the items that have that label are drawn with it.
  claim every index, item in listed.items {
    every other, drawn in result.items {
      if result.items[index].name != item.name {
        (reading_of(label_key_of(drawn.name)) == reading_of(label_key_of(result.items[index].name)))
          == (label_key_of(listed.items[other].name) == label_key_of(item.name))
      }
    }
  }

  // Two names are never drawn as one.
  claim if listed.has_distinct_items() { result.has_distinct_items() }

  candidates = candidates_of(listed.items, limit)
  spared = spared_labels(candidates)
  var items = List<Item>()
  for index, item in listed.items {
    invariant every earlier, drawn in items {
      drawn.name
        == if spared.has(candidates[earlier].label_key) {
          listed.items[earlier].name
        } else {
          candidates[earlier].cut_name
        }
    }

    candidate = candidates[index]
    name = if spared.has(candidate.label_key) { item.name } else { candidate.cut_name }
    items.push(Item { name, groups: item.groups })
  }

  Catalog { groups: listed.groups, items }
}

// `cut_name` is drawn, unless the item's label is spared. The rest are only compared.
data Candidate {
  cut_name: Text,
  name_key: Text,
  cut_name_key: Text,
  label_key: Text,
  label_reading: Text,
  cut_label_reading: Text,
}

fn candidates_of(items: [Item], limit: Limit) -> List<Candidate> {
  items.map(item => {
    cut_name = cut(item.name, limit)
    label_key = label_key_of(item.name)
    Candidate {
      cut_name,
      name_key: key_of(item.name),
      cut_name_key: key_of(cut_name),
      label_key,
      label_reading: reading_of(label_key),
      cut_label_reading: reading_of(label_key_of(cut_name)),
    }
  })
}

// Labels are compared as names are.
fn label_key_of(name: Str) -> Text { key_of(label_of(name)) }

// Labels with different keys can still read alike. A non-joiner, which is common inside Persian
// words, shows nothing once the next letter is gone.
fn reading_of(key: Str) -> Text { key.replace("\u{200c}…", "…") }

spec fn has_clash(candidates: [Candidate], label_key: Text) -> Bool {
  any one in candidates {
    one.label_key == label_key and any other in candidates { clashes(one, other) }
  }
}

// Returns true if `other` is a reason to spare the label of `one`.
spec fn clashes(one: Candidate, other: Candidate) -> Bool {
  reads_like(one, other) or is_cut_differently(one, other) or merges_with(one, other)
}

// Once it's cut, the label would read like a different one, whole or cut.
spec fn reads_like(one: Candidate, other: Candidate) -> Bool {
  one.label_key != other.label_key
    and (one.cut_label_reading == other.label_reading
      or one.cut_label_reading == other.cut_label_reading)
}

// Two spellings of one label can be cut differently, if an invisible character splits a grapheme.
spec fn is_cut_differently(one: Candidate, other: Candidate) -> Bool {
  one.label_key == other.label_key and one.cut_label_reading != other.cut_label_reading
}

// Two names can become one even if they have the same label, as "Storage: 1" and "Storage : 1" do.
spec fn merges_with(one: Candidate, other: Candidate) -> Bool {
  one.name_key != other.name_key
    and (one.cut_name_key == other.name_key or one.cut_name_key == other.cut_name_key)
}

// Returns the keys of the labels that have a clash, without trying every two items.
fn spared_labels(candidates: [Candidate]) -> Set<Text> {
  claim every one in candidates {
    every other in candidates {
      if clashes(one, other) { result.has(one.label_key) }
    }
  }

  claim every label_key in result { has_clash(candidates, label_key) }

  readings_of_several_labels = ambiguous(
    candidates.map(one => (one.label_reading, one.label_key))
      + candidates.map(one => (one.cut_label_reading, one.label_key))
  )
  labels_with_several_cuts =
    ambiguous(candidates.map(one => (one.label_key, one.cut_label_reading)))
  keys_of_several_names = ambiguous(
    candidates.map(one => (one.name_key, one.name_key))
      + candidates.map(one => (one.cut_name_key, one.name_key))
  )

  var spared = Set<Text>()
  for one in candidates {
    if readings_of_several_labels.has(one.cut_label_reading)
        or labels_with_several_cuts.has(one.label_key)
        or keys_of_several_names.has(one.cut_name_key) {
      spared.add(one.label_key)
    }
  }

  spared
}

// Returns each left side that's paired with more than one different right side.
fn ambiguous(pairs: [(Str, Str)]) -> Set<Text> {
  claim every one in pairs {
    result.has(one.0) == any other in pairs { other.0 == one.0 and other.1 != one.1 }
  }

  var first_rights = Map<Text, Text>(), found = Set<Text>()
  for index, (left, right) in pairs {
    invariant every key, value in first_rights {
      any first in pairs { first.0 == key and first.1 == value }
    }

    invariant every earlier in pairs[..index] {
      first_rights.has(earlier.0) and (found.has(earlier.0) or first_rights[earlier.0] == earlier.1)
    }

    invariant every key in found {
      first_rights.has(key)
        and any other in pairs { other.0 == key and other.1 != first_rights[key] }
    }

    if first_rights.get_or_insert(left, right) != right { found.add(left) }
  }

  found
}
