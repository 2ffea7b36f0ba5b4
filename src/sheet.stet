// Reads a sheet, which has a column for each group and a row for each feature.
//
//     Feature,Free,Pro
//     Boards,yes,yes
//     Storage,1 GB,10 GB
import bitset { BitSet }
import ./catalog { Catalog, Item }
import ./choice { Choice }
import ./marks { Marks }
import ./mistakes { Mistake, Problem }
import ./naming { is_blank, key_of, normalized, tidy_name }
import ./rows { Row }

// `only` names the groups to draw, or is empty to draw everything.
pub fn parse(input: [u8], marks: Marks, only: [Text]) -> Catalog {
  // No two items have the same name, and no two groups do.
  claim if succeeds {
    result.has_distinct_items() and result.groups.all_distinct(name => key_of(name))
  }

  all_rows = rows.split(input)
  header = all_rows.first() else fail Mistake { problem: :no_items, place: :whole_input }
  body = all_rows[1..]
  choice = Choice.of(header.cells[1..], only)
  groups = read_groups(header, body, choice) catch problem {
    fail Mistake { problem, place: :row(header.number) }
  }

  var items = List<Item>(), first_rows = Map<Text, Int>(), used = BitSet.new()
  for row in body {
    drawn = read_items(row, header, choice, marks) catch problem {
      fail Mistake { problem, place: :row(row.number) }
    }

    for item in drawn {
      invariant items.all_distinct(other => key_of(other.name))
      invariant every other in items { first_rows.has(key_of(other.name)) }

      key = key_of(item.name)
      if first_rows.get(key) is some(first) {
        fail Mistake { problem: :repeated_item(item.name, first), place: :row(row.number) }
      }

      first_rows[key] = row.number
      for group in item.groups { used.add(group) }
      items.push(item)
    }
  }

  for group, name in groups {
    if not used.has(group) {
      fail Mistake { problem: :empty_column(name), place: :row(header.number) }
    }
  }

  if items.is_empty() { fail Mistake { problem: :no_items, place: :whole_input } }
  Catalog { groups, items }
}

// The first column has the rows' names.
fn column_of(group: Size) -> Size { group + 1 }

fn read_groups(header: Row, body: [Row], choice: Choice) -> List<Text> {
  claim if succeeds { result.all_distinct(name => key_of(name)) }

  var names = List<Text>(), keys = Set<Text>()
  for group in choice.groups {
    column = column_of(group)
    if is_blank(header.cells[column])
        and body.first_where(row => not is_blank(row.cells[column])) is some(filled) {
      fail Problem.unnamed_column(filled.number)
    }

    name = read_name(header.cells[column])
    if not keys.add(key_of(name)) { fail Problem.repeated_group(name) }
    names.push(name)
  }

  names
}

// Only what's drawn is checked.
fn read_items(row: Row, header: Row, choice: Choice, marks: Marks) -> List<Item> {
  for group in choice.groups {
    column = column_of(group)
    check_cell(row.cells[column], header.cells[column], marks)
  }

  feature = row.cells[0]
  items = choice.narrow(items_in(normalized(feature), row.cells[1..], marks))
  if not items.is_empty() {
    if is_blank(feature) { fail Problem.unnamed_row }
    check_name(feature)
  }

  items
}

fn check_cell(cell: Str, group: Str, marks: Marks) {
  match marks.meaning(cell) {
    :yes | :no => {}
    :value => check_name(cell)
    :unclear => fail Problem.unclear_mark(read_name(cell), read_name(group))
  }
}

// Returns a cell's text as it's drawn, if it's a valid name.
fn read_name(cell: Str) -> Text {
  if rows.has_undecoded_bytes(cell) { fail Problem.not_utf8 }
  tidy_name(cell)
}

// Only the refusal is wanted here. `items_in` spells the items itself, since it also has to spell
// those that aren't drawn, which mustn't be refused.
fn check_name(cell: Str) { _ = read_name(cell) }

// `cells` has one for each group. Those that aren't drawn are here too, so that a choice can't
// change the order or the spelling of the items.
fn items_in(feature: Str, cells: [Text], marks: Marks) -> List<Item> {
  // A yes or a value gives its group one item, of the right name, and any other cell gives none.
  claim every group, cell in cells {
    every item in result {
      item.groups.has(group) == is_called(item_name(feature, cell, marks), key_of(item.name))
    }
  }

  claim every cell in cells {
    if item_name(feature, cell, marks) returns some(name) {
      any item in result { key_of(item.name) == key_of(name) }
    }
  }

  claim result.all_distinct(item => key_of(item.name))

  items = merge(cells.map(cell => item_name(feature, cell, marks)))
  if items.is_empty() { [Item { name: feature, groups: [] }] } else { items }
}

// `names` has what each group is given. Groups that are given the same name share one item.
fn merge(names: [Text?]) -> List<Item> {
  claim every group, name in names {
    every item in result { item.groups.has(group) == is_called(name, key_of(item.name)) }
  }

  claim every given in names {
    if given is some(name) {
      any item in result { key_of(item.name) == key_of(name) }
    }
  }

  claim result.all_distinct(item => key_of(item.name))

  var items = Map<Text, Item>()
  for group, given in names {
    invariant every key, item in items { key == key_of(item.name) }
    invariant every key, item in items {
      every other: Size {
        item.groups.has(other) == (other < group and is_called(names[other], key))
      }
    }

    invariant every earlier in names[..group] {
      if earlier is some(name) { items.has(key_of(name)) }
    }

    name = given else continue
    items.get_or_insert(key_of(name), Item { name, groups: [] }).groups.push(group)
  }

  items.values()
}

spec fn is_called(given: Text?, key: Text) -> Bool { given is some(name) and key_of(name) == key }

fn item_name(feature: Str, cell: Str, marks: Marks) -> Text? {
  claim (result is not none) == (marks.meaning(cell) is :yes | :value)

  match marks.meaning(cell) {
    :yes => feature
    :value => "{feature}: {normalized(cell)}"
    :no | :unclear => none
  }
}
