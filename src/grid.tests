import ./samples { grid_of }

test "every cluster starts in a cell of its own" {
  count = each(0..30)
  expect Grid.in_order(count).occupants.filter_map(cluster => cluster)
    == List.filled_by(count, n => Size(n))
}

test "gutters replace the empty rows and columns" {
  grid = grid_of(3, [none, none, none, 0, none, 1, none, none, 2])
  spaced = grid.with_gutters()
  expect spaced.columns == 5 and spaced.rows == 5
  expect spaced.occupants.count(cluster => cluster is not none) == 3
  expect spaced.occupant(Point { x: 1, y: 1 }) == 0
  expect spaced.occupant(Point { x: 3, y: 1 }) == 1
  expect spaced.occupant(Point { x: 3, y: 3 }) == 2
}

test "with gutters, clusters keep their order across and down, at odd coordinates" {
  for mask in 0..1 << 12 {
    var grid = Grid.empty(4, 3)
    cells = List
      .filled_by(12, index => index)
      .filter(index => ((mask >> index) & 1) == 1)
      .map(index => grid.cell(index))
    for cell in cells { grid.add_cluster(cell) }

    spaced = grid.with_gutters()
    (xs, ys) = (Set.of(cells.map(cell => cell.x)), Set.of(cells.map(cell => cell.y)))
    expect spaced.columns == 2 * xs.size + 1 and spaced.rows == 2 * ys.size + 1
    for cluster, cell in cells {
      x = 2 * xs.count(other => other < cell.x) + 1
      y = 2 * ys.count(other => other < cell.y) + 1
      expect spaced.occupant(Point { x, y }) == cluster
    }
  }
}
