// Follows the border of each patch of a region, on the grid.
import ./geometry { Point, Side }
import ./relations { goes_inside }
import ./territory { Territory }

// A straight stretch of border, along one side of the cells from `first` to `last`.
pub data Edge { side: Side, first: Point, last: Point }

// The edges go clockwise, from the top of the patch's first cell in reading order.
pub data Border { group: Size, edges: List<Edge> }

// Returns true if the border has its patch on the inside. It then turns right four times more than
// it turns left, while the border of a hole does the opposite.
pub fn Border.is_outer(self) -> Bool {
  var right_turns = 0
  for index, edge in @edges {
    if @edges[(index + 1) % @edges.size].side == edge.side.clockwise() { right_turns += 1 }
  }

  right_turns - (@edges.size - right_turns) == 4
}

// Returns the borders of all patches, those of containers before those of what they contain.
pub fn trace(territory: Territory) -> List<Border> {
  claim every border in result { border.is_outer() }
  claim every later in 0..result.size {
    every earlier in 0..later {
      not goes_inside(territory.relations.memberships, result[earlier].group, result[later].group)
    }
  }

  order = territory.relations.outer_first
  var borders = List<Border>()
  for position, group in order {
    invariant every border in borders { order[..position].has(border.group) }

    for border in take trace_group(territory, group) {
      // A hole would be drawn as one more patch, around whatever is in it.
      if not border.is_outer() { panic("a region has a hole") }
      borders.push(border)
    }
  }

  borders
}

pub fn trace_group(territory: Territory, group: Size) -> List<Border> {
  claim every border in result { border.group == group }

  grid = territory.grid
  var borders = List<Border>(), is_traced = List.filled(grid.occupants.size, false)
  for y in 0..grid.rows {
    for x in 0..grid.columns {
      cell = Point { x, y }
      if is_traced[grid.index(cell)] or not starts_top_edge(territory, group, cell) { continue }

      edges = follow(territory, group, cell)
      for edge in edges {
        if edge.side == :top { is_traced[grid.index(edge.first)] = true }
      }

      borders.push(Border { group, edges })
    }
  }

  borders
}

fn starts_top_edge(territory: Territory, group: Size, cell: Point) -> Bool {
  has_top_border(territory, group, cell)
    and not has_top_border(territory, group, cell.beyond(:left))
}

fn has_top_border(territory: Territory, group: Size, cell: Point) -> Bool {
  territory.holds(group, cell) and not territory.holds(group, cell.beyond(:top))
}

// Cells that touch only at a corner aren't joined there: the border turns right around each.
fn follow(territory: Territory, group: Size, start: Point) -> List<Edge> {
  var edges = List<Edge>(), side = Side.top, first = start, cell = start
  loop {
    ahead = cell.beyond(side.clockwise())
    is_ahead_held = territory.holds(group, ahead)
    if is_ahead_held and not territory.holds(group, ahead.beyond(side)) {
      cell = ahead
      continue
    }

    edges.push(Edge { side, first, last: cell })
    if is_ahead_held {
      cell = ahead.beyond(side)
      side = side.counterclockwise()
    } else {
      side = side.clockwise()
    }

    if cell == start and side == :top { return edges }
    first = cell
  }
}
