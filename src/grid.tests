test "every cluster starts in a cell of its own" {
  count = each(0..30)
  expect Grid.in_order(count).occupants.filter_map(cluster => cluster)
    == List.filled_by(count, n => Size(n))
}

test "gutters replace the empty rows and columns" {
  grid = Grid { columns: 3, rows: 3, occupants: [none, none, none, 0, none, 1, none, none, 2] }
  spaced = grid.with_gutters()
  expect spaced.columns == 5 and spaced.rows == 5
  expect spaced.occupants.count(cluster => cluster is not none) == 3
  expect spaced.occupant(Point { x: 1, y: 1 }) == 0
  expect spaced.occupant(Point { x: 3, y: 1 }) == 1
  expect spaced.occupant(Point { x: 3, y: 3 }) == 2
}
