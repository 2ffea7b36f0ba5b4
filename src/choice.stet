// Narrows what was read to the groups that `--only` names.
import ./catalog { Catalog, Item, is_blank, key_of, normalized }

pub data UnknownGroup { name: Text, groups: List<Text> }

pub fn UnknownGroup.message(self) -> Text {
  groups = @groups.map(group => "\"{group}\"").join(", ")
  known = if @groups.is_empty() { "the input has no groups" } else { "the groups are {groups}" }
  "no group is named \"{@name}\": {known}"
}

// `groups` has the input's position of each group that's drawn, in ascending order.
pub type Choice { pub readonly groups: List<Size>, is_everything: Bool }

// With no names, everything is drawn, even the items that are in no group.
pub fn Choice.of(groups: [Text], names: [Text]) -> Choice {
  keys = groups.map(group => key_of(group))
  wanted = names.map(name => key_of(name))
  for index, key in wanted {
    // A sheet may have columns with no name, which can't be chosen.
    if is_blank(key) or not keys.has(key) {
      named = groups.filter(group => not is_blank(group)).map(group => normalized(group))
      fail UnknownGroup { name: names[index], groups: named }
    }
  }

  var chosen = List<Size>()
  for group, key in keys {
    if names.is_empty() or wanted.has(key) { chosen.push(group) }
  }

  Choice { groups: chosen, is_everything: names.is_empty() }
}

// Returns the items that are drawn, with their groups numbered among those that are drawn.
pub fn Choice.narrow(self, take items: List<Item>) -> List<Item> {
  if @is_everything { return items }
  var drawn = List<Item>()
  for item in items {
    groups = @renumber(item.groups)
    if not groups.is_empty() { drawn.push(Item { name: item.name, groups }) }
  }

  drawn
}

fn Choice.renumber(self, groups: [Size]) -> List<Size> {
  var places = List<Size>()
  for place, group in @groups {
    if groups.has(group) { places.push(place) }
  }

  places
}

pub fn apply(take whole: Catalog, names: [Text]) -> Catalog {
  choice = Choice.of(whole.groups, names)
  groups = choice.groups.map(group => whole.groups[group])
  Catalog { groups, items: choice.narrow(take whole.items) }
}
