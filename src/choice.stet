// Narrows what was read to the groups that `--only` names.
import ./catalog { Catalog, Item }
import ./naming { is_blank, key_of, normalized }

pub data UnknownGroup { name: Text, groups: List<Text> }

pub fn UnknownGroup.message(self) -> Text {
  groups = @groups.map(group => "\"{group}\"").join(", ")
  known = if @groups.is_empty() { "the input has no groups" } else { "the groups are {groups}" }
  "no group is named \"{@name}\": {known}"
}

// `groups` has the input's position of each group that's drawn, in ascending order.
pub type Choice { pub readonly groups: List<Size>, pub readonly is_everything: Bool }
  claim if @is_everything {
    every place, group in @groups { group == place }
  }

// With no names, everything is drawn, even the items that are in no group.
pub fn Choice.of(groups: [Text], names: [Text]) -> Choice {
  // The groups that are named are chosen, and no others, each once and in the input's order.
  claim if succeeds {
    result.is_everything == names.is_empty()
      and result.groups
        == range_list(0, groups.size).filter(group => is_named(groups[group], names))
  }

  keys = groups.map(group => key_of(group))
  wanted = names.map(name => key_of(name))
  for index, key in wanted {
    // A sheet may have columns with no name, which can't be chosen.
    if is_blank(key) or not keys.has(key) {
      named = groups.filter(group => not is_blank(group)).map(group => normalized(group))
      fail UnknownGroup { name: names[index], groups: named }
    }
  }

  var chosen = List<Size>()
  for group, key in keys {
    if names.is_empty() or wanted.has(key) { chosen.push(group) }
  }

  Choice { groups: chosen, is_everything: names.is_empty() }
}

// Returns the items that are drawn, with their groups numbered among those that are drawn.
pub fn Choice.narrow(self, take items: List<Item>) -> List<Item> {
  claim every place, group in @groups { names_in(result, place) == names_in(items, group) }
  claim result.map(item => item.name)
    == items
      .filter(item => @is_everything or @groups.any(group => item.groups.has(group)))
      .map(item => item.name)
  claim @is_everything or every item in result { is_in_a_group(item, @groups.size) }

  if @is_everything { return items }
  var drawn = List<Item>()
  for item in items {
    groups = @renumber(item.groups)
    if not groups.is_empty() { drawn.push(Item { name: item.name, groups }) }
  }

  drawn
}

fn Choice.renumber(self, groups: [Size]) -> List<Size> {
  claim every place, group in @groups { result.has(place) == groups.has(group) }
  claim result.is_empty() == not @groups.any(group => groups.has(group))
  claim every place in result { place < @groups.size }

  var places = List<Size>()
  for place, group in @groups {
    if groups.has(group) { places.push(place) }
  }

  places
}

pub fn apply(take whole: Catalog, names: [Text]) -> Catalog {
  // The named groups are drawn, in the input's order.
  claim if succeeds {
    result.groups == whole.groups.filter(group => is_named(group, names))
  }

  // Each has exactly the items that it had, in the same order.
  claim if succeeds {
    every place, name in result.groups {
      any group in 0..whole.groups.size {
        whole.groups[group] == name
          and names_in(result.items, place) == names_in(whole.items, group)
      }
    }
  }

  // No other item is drawn.
  claim if succeeds and not names.is_empty() {
    every item in result.items { is_in_a_group(item, result.groups.size) }
  }

  claim if succeeds and whole.has_distinct_items() { result.has_distinct_items() }

  choice = Choice.of(whole.groups, names)
  proof positions_give_names(whole.groups, names, whole.groups.size)
  groups = choice.groups.map(group => whole.groups[group])
  Catalog { groups, items: choice.narrow(take whole.items) }
}

spec fn is_named(group: Text, names: [Text]) -> Bool {
  names.size == 0 or any name in names { key_of(name) == key_of(group) }
}

spec fn is_in_a_group(item: Item, group_count: Int) -> Bool {
  item.groups.size > 0 and every group in item.groups { group < group_count }
}

spec fn names_in(items: [Item], group: Int) -> [Text] {
  items.filter(item => item.groups.has(group)).map(item => item.name)
}

proof fn positions_give_names(groups: [Text], names: [Text], count: Int) {
  require 0 <= count <= groups.size
  claim range_list(0, count).filter(at => is_named(groups[at], names)).map(at => groups[at])
    == groups[..count].filter(group => is_named(group, names))

  if count > 0 { positions_give_names(groups, names, count - 1) }
}
