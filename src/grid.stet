// Says which cluster is in which cell.
import random
import ./geometry { Point }

// `occupants` goes row by row, and holds positions in the list of clusters.
pub type Grid {
  pub readonly columns: Int,
  pub readonly rows: Int,
  pub readonly cluster_count: Size,
  pub readonly occupants: List<Size?>,
}
  claim @columns > 0 and @occupants.size == @columns * @rows

  // Every cluster is in exactly one cell, and nothing else is in any.
  claim every cluster: Size {
    @occupants.count_of(some(cluster)) == Int(cluster < @cluster_count)
  }

pub fn Grid.empty(columns: Int, rows: Int) -> Grid {
  require columns > 0

  Grid { columns, rows, cluster_count: 0, occupants: List.filled(columns * rows, none) }
}

// Puts the next cluster in a cell.
pub fn Grid.add_cluster(edit self, cell: Point) {
  proved require @has(cell) and @occupants[@index(cell)] is none

  @occupants[@index(cell)] = @cluster_count
  @cluster_count += 1
}

// Fills a square in reading order, and leaves some spare cells to its right and below it.
pub fn Grid.in_order(cluster_count: Size) -> Grid {
  claim result.cluster_count == cluster_count

  side = max(cluster_count - 1, 0).isqrt() + 1
  var grid = Grid.empty(side + 1, side + 2)
  for cluster in 0..cluster_count {
    // Cells are taken in ascending order, so the next one is still free.
    invariant every at in cluster + cluster / side..grid.occupants.size {
      grid.occupants[at] is none
    }

    grid.add_cluster(Point { x: cluster % side, y: cluster / side })
  }

  grid
}

pub fn Grid.has(self, cell: Point) -> Bool { 0 <= cell.x < @columns and 0 <= cell.y < @rows }
pub fn Grid.index(self, cell: Point) -> Int { cell.y * @columns + cell.x }
pub fn Grid.cell(self, index: Int) -> Point { Point { x: index % @columns, y: index / @columns } }

// Returns none for a cell that's empty or off the grid.
pub fn Grid.occupant(self, cell: Point) -> Size? {
  if @has(cell) { @occupants[@index(cell)] } else { none }
}

pub fn Grid.random_cell(self, edit rng: random.Rng) -> Point { @cell(rng.below(@occupants.size)) }

pub fn Grid.swap_cells(edit self, a: Point, b: Point) { @occupants.swap(@index(a), @index(b)) }

// Drops the empty rows and columns, and puts an empty gutter on both sides of each that's left, so
// that clusters are at odd coordinates. A gutter gives regions a way between two clusters, and
// takes no room in the picture unless an outline needs it.
pub fn Grid.with_gutters(self) -> Grid {
  claim result.cluster_count == @cluster_count

  is_column_used = @used_columns()
  columns = 2 * is_column_used.count(is_used => is_used) + 1
  var occupants = List<Size?>.filled(columns, none), rows = 1
  for y in 0..@rows {
    invariant every cluster: Size {
      occupants.count_of(some(cluster)) == @occupants[..y * @columns].count_of(some(cluster))
    }

    row = @occupants[y * @columns..(y + 1) * @columns]
    prove @occupants[..(y + 1) * @columns] == @occupants[..y * @columns] + row
    if row.all(occupant => occupant is none) { continue }
    add_spaced(edit occupants, row, is_column_used)
    occupants.grow_by(columns, none)
    rows += 2
  }

  Grid { columns, rows, cluster_count: @cluster_count, occupants }
}

fn Grid.used_columns(self) -> List<Bool> {
  claim result.size == @columns
  claim every index, occupant in @occupants { occupant is none or result[index % @columns] }

  var is_used = List.filled(@columns, false)
  for index, occupant in @occupants {
    if occupant is not none { is_used[index % @columns] = true }
  }

  is_used
}

// Adds the used cells of a row, with a gutter on both sides of each.
fn add_spaced(edit occupants: List<Size?>, row: [Size?], is_used: [Bool]) {
  proved require row.size == is_used.size
    and every x in 0..row.size { row[x] is none or is_used[x] }
  claim occupants.size == (old occupants).size + 2 * is_used.count(each => each) + 1
  claim every cluster: Size {
    occupants.count_of(some(cluster))
      == (old occupants).count_of(some(cluster)) + row.count_of(some(cluster))
  }

  occupants.push(none)
  for x, occupant in row {
    if not is_used[x] { continue }
    occupants.push(occupant)
    occupants.push(none)
  }
}

// For a row or a column of a grid that has gutters.
pub fn is_gutter(position: Int) -> Bool { position % 2 == 0 }
