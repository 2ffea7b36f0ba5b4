// Keeps track of each region's patches as it grows, and keeps holes out of it. An outsider in a
// hole would be inside the group's outline.
import graph { UnionFind }
import ./geometry { Point, Rect, Side }
import ./territory { Territory }

pub type Regions { pub readonly territory: Territory, regions: List<Region> }

// `cells` begins with the cells of the group's clusters, in reading order.
data Region { cells: List<Point> = [], patches: UnionFind = UnionFind.new(), patch_count: Int = 0 }

// The territory has to be new, and its grid has to have gutters, so that no two clusters touch.
pub fn Regions.new(take territory: Territory) -> Regions {
  var regions = List.filled(territory.relations.group_count(), Region {})
  for index, occupant in territory.grid.occupants {
    cluster = occupant else continue
    for group in territory.relations.memberships[cluster].iter() {
      regions[group].cells.push(territory.grid.cell(index))
      regions[group].patch_count += 1
    }
  }

  Regions { territory, regions }
}

pub fn Regions.into_territory(take self) -> Territory { take @territory }
pub fn Regions.holds(self, group: Size, cell: Point) -> Bool { @territory.holds(group, cell) }
pub fn Regions.cells(self, group: Size) -> [Point] { @regions[group].cells }
pub fn Regions.patch_count(self, group: Size) -> Int { @regions[group].patch_count }

// Returns a number that's the same for all the cells of a patch.
pub fn Regions.patch_at(edit self, group: Size, cell: Point) -> Size {
  @regions[group].patches.find(@territory.grid.index(cell))
}

// Returns the patches that `area` would join, or none if the group can't have it.
pub fn Regions.patches_joined_by(edit self, group: Size, area: Rect) -> List<Size>? {
  for y in area.top..area.bottom() {
    for x in area.left..area.right() {
      if not @territory.is_open_to(group, Point { x, y }) { return none }
    }
  }

  // To touch one patch in two separate places is to close a ring around something.
  var patches = List<Size>()
  for contact in contacts(@territory, group, area) {
    patch = @patch_at(group, contact)
    if patches.has(patch) { return none }
    patches.push(patch)
  }

  patches
}

// Adds all of `area` to the group's region and returns true, or else adds none of it.
pub fn Regions.add(edit self, group: Size, area: Rect) -> ignorable Bool {
  joined = @patches_joined_by(group, area) else return false
  first = @territory.grid.index(Point { x: area.left, y: area.top })
  edit region = @regions[group]
  for y in area.top..area.bottom() {
    for x in area.left..area.right() {
      cell = Point { x, y }

      // allow(slow-guard): it's one step for each 64 groups, and Territory's claims rest on it.
      @territory.annex(group, cell)
      region.cells.push(cell)
      _ = region.patches.union(first, @territory.grid.index(cell))
    }
  }

  for patch in joined { _ = region.patches.union(first, patch) }
  region.patch_count += 1 - joined.size
  true
}

// Walks around the outside of `area`, and returns a cell of each unbroken stretch of the region
// that it passes. A cell that only touches a corner of the area doesn't count.
fn contacts(territory: Territory, group: Size, area: Rect) -> List<Point> {
  var found = List<Point>(), cell = Point { x: area.left, y: area.top }
  for side in Side.all {
    behind = side.counterclockwise()
    for step in 0..(if side.is_horizontal() { area.width } else { area.height }) {
      if step > 0 { cell = cell.beyond(side.clockwise()) }
      neighbor = cell.beyond(side)
      if not territory.holds(group, neighbor) { continue }

      continues_a_stretch = territory.holds(group, neighbor.beyond(behind))
        and (step > 0 or territory.holds(group, cell.beyond(behind)))
      if not continues_a_stretch { found.push(neighbor) }
    }
  }

  found
}
