// Says which cluster is in which cell.
import random
import ./geometry { Point }

// `occupants` goes row by row, and holds positions in the list of clusters.
pub data Grid { columns: Int, rows: Int, occupants: List<Size?> }

pub fn Grid.empty(columns: Int, rows: Int) -> Grid {
  Grid { columns, rows, occupants: List.filled(columns * rows, none) }
}

// Fills a square in reading order, and leaves some spare cells to its right and below it.
pub fn Grid.in_order(cluster_count: Size) -> Grid {
  side = max(cluster_count - 1, 0).isqrt() + 1
  var grid = Grid.empty(side + 1, side + 2)
  for cluster in 0..cluster_count {
    grid.occupants[grid.index(Point { x: cluster % side, y: cluster / side })] = cluster
  }

  grid
}

pub fn Grid.has(self, cell: Point) -> Bool { 0 <= cell.x < @columns and 0 <= cell.y < @rows }
pub fn Grid.index(self, cell: Point) -> Int { cell.y * @columns + cell.x }
pub fn Grid.cell(self, index: Int) -> Point { Point { x: index % @columns, y: index / @columns } }

// Returns none for a cell that's empty or off the grid.
pub fn Grid.occupant(self, cell: Point) -> Size? {
  if @has(cell) { @occupants[@index(cell)] } else { none }
}

pub fn Grid.random_cell(self, edit rng: random.Rng) -> Point { @cell(rng.below(@occupants.size)) }

pub fn Grid.swap_cells(edit self, a: Point, b: Point) { @occupants.swap(@index(a), @index(b)) }

// Drops the empty rows and columns, and puts an empty gutter on both sides of each that's left, so
// that clusters are at odd coordinates. A gutter gives regions a way between two clusters, and
// takes no room in the picture unless an outline needs it.
pub fn Grid.with_gutters(self) -> Grid {
  var is_column_used = List.filled(@columns, false), is_row_used = List.filled(@rows, false)
  for index, occupant in @occupants {
    if occupant is none { continue }
    is_column_used[@cell(index).x] = true
    is_row_used[@cell(index).y] = true
  }

  (new_x, columns) = spread(is_column_used)
  (new_y, rows) = spread(is_row_used)
  var spaced = Grid.empty(columns, rows)
  for index, occupant in @occupants {
    if occupant is none { continue }
    Point { x, y } = @cell(index)
    spaced.occupants[spaced.index(Point { x: new_x[x], y: new_y[y] })] = occupant
  }

  spaced
}

// For a row or a column of a grid that has gutters.
pub fn is_gutter(position: Int) -> Bool { position % 2 == 0 }

// Returns where each used row or column goes, and how many there then are with the gutters.
fn spread(is_used: [Bool]) -> (List<Int>, Int) {
  var positions = List<Int>(), next = 1
  for used in is_used {
    positions.push(next)
    if used { next += 2 }
  }

  (positions, next)
}
