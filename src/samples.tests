// Builds the inputs that several modules' tests share.
import random
import unicode
import ./grid { Grid }

// Returns the text in quotation marks, as a list or a sheet has it.
pub fn quoted(text: Str) -> Text { `"` + text.replace(`"`, `""`) + `"` }

// Returns every character that has a Unicode property.
pub fn characters_with(property: Str) -> List<Char> {
  var found = List<Char>()
  for range in range_ends_of(property).chunks(2) {
    for code in Int(range[0])..=Int(range[1]) { found.push(character(code)) }
  }

  found
}

// Unicode lists a property's characters as ranges. This returns just the first and last of each,
// for a test that would be slow with them all.
pub fn range_ends_of(property: Str) -> List<Char> {
  (unicode.property_ranges(property) else panic("it's a property")).map(code => character(code))
}

pub fn character(code: Int) -> Char { Char.of(u32(code)) else panic("it's a character") }

// `occupants` goes row by row, and has to hold each cluster from 0 upward once.
pub fn grid_of(columns: Int, occupants: [Size?]) -> Grid {
  var grid = Grid.empty(columns, occupants.size / columns)
  while occupants.find(grid.cluster_count) is some(index) { grid.add_cluster(grid.cell(index)) }
  expect grid.occupants == occupants
  grid
}

pub fn shuffled_grid(cluster_count: Size, edit rng: random.Rng) -> Grid {
  in_order = Grid.in_order(cluster_count)
  var occupants = copy in_order.occupants
  rng.shuffle(edit occupants)
  grid_of(in_order.columns, occupants)
}
