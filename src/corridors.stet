// Joins a group's patches by corridors through the free cells.
import ./geometry { Point, Rect, Side }
import ./regions { Regions }

// A corridor should be short and straight, and keep out of other regions where it can.
const step_cost = 2
const turn_cost = 3
const sharing_cost = 1

// Joins each patch to its nearest neighbor, until it's one with the first patch or has no way out.
// No search starts from the first patch, which soon has by far the longest shore.
pub fn join_patches(edit regions: Regions, group: Size) {
  cells = copy regions.cells(group)
  var cut_off = Set<Size>()
  for cell in cells {
    while regions.patch_count(group) > 1 {
      patch = regions.patch_at(group, cell)
      if patch == regions.patch_at(group, cells[0]) or cut_off.has(patch) { break }
      corridor = find_corridor(edit regions, group, patch) else {
        cut_off.add(patch)
        break
      }

      for step in corridor {
        // A cheapest route never touches itself or comes back to its patch, so it closes no ring.
        if not regions.add(group, Rect.of_cell(step)) { panic("a corridor was refused") }
      }
    }
  }
}

// A route that has reached `cell`. `previous` is a position among the routes that have been
// settled.
data Route { cost: Int, cell: Point, heading: Side, previous: Size? }

fn is_cheaper(a: Route, b: Route) -> Bool { a.cost < b.cost }

// Returns the cells of the cheapest route from this patch to any other, by Dijkstra's algorithm.
fn find_corridor(edit regions: Regions, group: Size, patch: Size) -> List<Point>? {
  var queue = Heap<Route>()
  for cell in shore(edit regions, group, patch) {
    cost = entry_cost(regions, cell)
    for heading in Side.all {
      queue.push(Route { cost, cell, heading, previous: none }, is_cheaper)
    }
  }

  var settled = List<Route>(), seen = Set<Int>()
  loop {
    route = try queue.pop(is_cheaper)
    if not seen.add(4 * regions.territory.grid.index(route.cell) + Int(route.heading)) { continue }
    touched = regions.patches_joined_by(group, Rect.of_cell(route.cell)) else continue
    if touched.any(other => other != patch) { return cells_along(route, settled) }

    for heading in [route.heading, route.heading.clockwise(), route.heading.counterclockwise()] {
      cell = route.cell.beyond(heading)
      if not regions.territory.is_open_to(group, cell) { continue }
      turn = if heading == route.heading { 0 } else { turn_cost }
      cost = route.cost + turn + entry_cost(regions, cell)
      queue.push(Route { cost, cell, heading, previous: settled.size }, is_cheaper)
    }

    settled.push(route)
  }
}

fn entry_cost(regions: Regions, cell: Point) -> Int {
  step_cost + sharing_cost * regions.territory.owner_count(cell)
}

// Returns the free cells beside a patch.
fn shore(edit regions: Regions, group: Size, patch: Size) -> List<Point> {
  var found = List<Point>()
  for cell in copy regions.cells(group) {
    if regions.patch_at(group, cell) != patch { continue }
    for side in Side.all {
      if regions.territory.is_open_to(group, cell.beyond(side)) { found.push(cell.beyond(side)) }
    }
  }

  found
}

fn cells_along(route: Route, settled: [Route]) -> List<Point> {
  var cells: List<Point> = [route.cell], previous = route.previous
  while previous is some(index) {
    cells.push(settled[index].cell)
    previous = settled[index].previous
  }

  cells.reversed()
}
