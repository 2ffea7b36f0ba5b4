// Makes a first placement quickly, by putting clusters next to those that they share groups with.
import bitset { BitSet }
import random
import ./annealing { Schedule }
import ./geometry { Point, Side }
import ./grid { Grid }

pub fn draft(memberships: [BitSet], steps: Int, edit rng: random.Rng) -> Grid {
  claim result.cluster_count == memberships.size

  var grid = Grid.in_order(memberships.size)
  schedule = Schedule { steps, hot: 1.5, cold: 0.15 }
  for step in 0..steps {
    (a, b) = (grid.random_cell(edit rng), grid.random_cell(edit rng))
    before = links_at(grid, memberships, a) + links_at(grid, memberships, b)
    grid.swap_cells(a, b)
    after = links_at(grid, memberships, a) + links_at(grid, memberships, b)
    if not schedule.accepts(step, F64(before - after), edit rng) { grid.swap_cells(a, b) }
  }

  grid
}

// Counts the groups that a cell shares with each of its four neighbors.
fn links_at(grid: Grid, memberships: [BitSet], cell: Point) -> Int {
  cluster = grid.occupant(cell) else return 0
  var links = 0
  for side in Side.all {
    neighbor = grid.occupant(cell.beyond(side)) else continue
    links += memberships[cluster].count_shared(memberships[neighbor])
  }

  links
}

test "a chain of groups is laid out with each link side by side" {
  memberships = List.filled_by(9, n => BitSet.of([Size(n * 4 % 9), Size(n * 4 % 9 + 1)]))
  var rng = random.new(1)
  grid = draft(memberships, 20_000, edit rng)
  ends_of_links =
    List.filled_by(grid.occupants.size, at => links_at(grid, memberships, grid.cell(at)))
  expect ends_of_links.sum() == 2 * 8
}
