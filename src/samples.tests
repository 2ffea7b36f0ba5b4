// Builds the inputs that several modules' tests share.
import random
import ./grid { Grid }

// `occupants` goes row by row, and has to hold each cluster from 0 upward once.
pub fn grid_of(columns: Int, occupants: [Size?]) -> Grid {
  var grid = Grid.empty(columns, occupants.size / columns)
  while occupants.find(grid.cluster_count) is some(index) { grid.add_cluster(grid.cell(index)) }
  expect grid.occupants == occupants
  grid
}

pub fn shuffled_grid(cluster_count: Size, edit rng: random.Rng) -> Grid {
  in_order = Grid.in_order(cluster_count)
  var occupants = copy in_order.occupants
  rng.shuffle(edit occupants)
  grid_of(in_order.columns, occupants)
}
