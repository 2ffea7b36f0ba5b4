// Reads a sheet, which has a column for each group and a row for each feature.
//
//     Feature,Free,Pro
//     Boards,yes,yes
//     Storage,1 GB,10 GB
import bitset { BitSet }
import ./catalog { Catalog, Item }
import ./choice { Choice }
import ./marks { Marks }
import ./mistakes { InputError }
import ./naming { is_blank, key_of, normalized }
import ./rows { Mistake, Row }

// `only` names the groups to draw, or is empty to draw everything.
pub fn parse(input: [u8], marks: Marks, only: [Text]) -> Catalog {
  // No two items have the same name, and no two groups do.
  claim if succeeds {
    result.has_distinct_items() and result.groups.all_distinct(name => key_of(name))
  }

  all_rows = rows.split(input)
  header = all_rows.first() else fail InputError { problem: :no_items }
  body = all_rows[1..]
  choice = Choice.of(header.cells[1..], only)
  groups = read_groups(header, body, choice)

  var items = List<Item>(), first_rows = Map<Text, Int>(), used = BitSet.new()
  for row in body {
    for item in read_items(row, header, choice, marks) {
      invariant items.all_distinct(other => key_of(other.name))
      invariant every other in items { first_rows.has(key_of(other.name)) }

      key = key_of(item.name)
      if first_rows.get(key) is some(first) {
        fail Mistake { row: row.number, reason: "\"{item.name}\" is also drawn by row {first}" }
      }

      first_rows[key] = row.number
      for group in item.groups { used.add(group) }
      items.push(item)
    }
  }

  for group, name in groups {
    if not used.has(group) {
      fail Mistake { row: header.number, reason: "the group \"{name}\" has no items" }
    }
  }

  if items.is_empty() { fail InputError { problem: :no_items } }
  Catalog { groups, items }
}

// The first column has the rows' names.
fn column_of(group: Size) -> Size { group + 1 }

fn read_groups(header: Row, body: [Row], choice: Choice) -> List<Text> {
  claim if succeeds { result.all_distinct(name => key_of(name)) }

  var names = List<Text>(), keys = Set<Text>()
  for group in choice.groups {
    column = column_of(group)
    if is_blank(header.cells[column])
        and body.first_where(row => not is_blank(row.cells[column])) is some(filled) {
      reason = "a column has no name, but has content in row {filled.number}"
      fail Mistake { row: header.number, reason }
    }

    name = header.name_at(column)
    if not keys.add(key_of(name)) {
      fail Mistake { row: header.number, reason: "two groups are named \"{name}\"" }
    }

    names.push(name)
  }

  names
}

// Only what's drawn is checked.
fn read_items(row: Row, header: Row, choice: Choice, marks: Marks) -> List<Item> {
  for group in choice.groups { check_cell(row, header, column_of(group), marks) }
  items = choice.narrow(items_in(normalized(row.cells[0]), row.cells[1..], marks))
  if not items.is_empty() { check_name(row) }
  items
}

fn check_cell(row: Row, header: Row, column: Size, marks: Marks) {
  match marks.meaning(row.cells[column]) {
    :yes | :no => {}
    :value => _ = row.name_at(column)
    :unclear => {
      (mark, group) = (row.name_at(column), header.name_at(column))
      reason =
        "{mark} under \"{group}\" may mean yes or no: say which with --yes {mark} or --no {mark}"
      fail Mistake { row: row.number, reason }
    }
  }
}

fn check_name(row: Row) {
  if is_blank(row.cells[0]) {
    fail Mistake { row: row.number, reason: "this row has content but no name" }
  }

  _ = row.name_at(0)
}

// `cells` has one for each group. Those that aren't drawn are here too, so that a choice can't
// change the order or the spelling of the items.
fn items_in(feature: Str, cells: [Text], marks: Marks) -> List<Item> {
  // A yes or a value gives its group one item, of the right name, and any other cell gives none.
  claim every group, cell in cells {
    every item in result {
      item.groups.has(group) == is_called(item_name(feature, cell, marks), key_of(item.name))
    }
  }

  claim every cell in cells {
    if item_name(feature, cell, marks) returns some(name) {
      any item in result { key_of(item.name) == key_of(name) }
    }
  }

  claim result.all_distinct(item => key_of(item.name))

  items = merge(cells.map(cell => item_name(feature, cell, marks)))
  if items.is_empty() { [Item { name: feature, groups: [] }] } else { items }
}

// `names` has what each group is given. Groups that are given the same name share one item.
fn merge(names: [Text?]) -> List<Item> {
  claim every group, name in names {
    every item in result { item.groups.has(group) == is_called(name, key_of(item.name)) }
  }

  claim every given in names {
    if given is some(name) {
      any item in result { key_of(item.name) == key_of(name) }
    }
  }

  claim result.all_distinct(item => key_of(item.name))

  var items = Map<Text, Item>()
  for group, given in names {
    invariant every key, item in items { key == key_of(item.name) }
    invariant every key, item in items {
      every other: Size {
        item.groups.has(other) == (other < group and is_called(names[other], key))
      }
    }

    invariant every earlier in names[..group] {
      if earlier is some(name) { items.has(key_of(name)) }
    }

    name = given else continue
    items.get_or_insert(key_of(name), Item { name, groups: [] }).groups.push(group)
  }

  items.values()
}

spec fn is_called(given: Text?, key: Text) -> Bool { given is some(name) and key_of(name) == key }

fn item_name(feature: Str, cell: Str, marks: Marks) -> Text? {
  claim (result is not none) == (marks.meaning(cell) is :yes | :value)

  match marks.meaning(cell) {
    :yes => feature
    :value => "{feature}: {normalized(cell)}"
    :no | :unclear => none
  }
}
