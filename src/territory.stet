// Records which groups' regions cover each cell of the grid. However the regions are grown, this
// module keeps them true to the memberships.
import bitset { BitSet }
import ./geometry { Point }
import ./grid { Grid }
import ./relations { Relations, goes_inside, share_an_item }

pub type Territory {
  pub readonly relations: read Relations,
  pub readonly grid: Grid,
  owners: List<BitSet>,  // for each cell
}
  claim @owners.size == @grid.occupants.size

  // A cluster's cell is in the regions of exactly the cluster's groups.
  claim every index in 0..@owners.size {
    if @grid.occupants[index] is some(cluster) {
      cluster < @relations.memberships.size
        and identical(@owners[index], @relations.memberships[cluster])
    }
  }

  // A contained group's region has no cell that its container's lacks.
  claim every groups in @owners {
    every inner in 0..@relations.group_count() {
      every outer in 0..@relations.group_count() {
        if groups.has(inner) and goes_inside(@relations.memberships, inner, outer) {
          groups.has(outer)
        }
      }
    }
  }

  // Two regions have a cell in common only if their groups have an item in common.
  claim every groups in @owners {
    every a in 0..@relations.group_count() {
      every b in 0..@relations.group_count() {
        if a != b and groups.has(a) and groups.has(b) {
          share_an_item(@relations.memberships, a, b)
        }
      }
    }
  }

// At first, a group's region is just the cells of its clusters.
pub fn Territory.new(relations: Relations, take grid: Grid) -> Territory {
  var owners = List<BitSet>()
  for occupant in grid.occupants {
    owners.push(
      if occupant is some(cluster) { relations.memberships[cluster] } else { BitSet.new() }
    )
  }

  Territory { relations, grid, owners }
}

pub fn Territory.holds(self, group: Int, cell: Point) -> Bool {
  @grid.has(cell) and @owners[@grid.index(cell)].has(group)
}

pub fn Territory.owner_count(self, cell: Point) -> Size { @owners[@grid.index(cell)].count() }

// Returns true if the group doesn't hold the cell yet, and may.
pub fn Territory.is_open_to(self, group: Size, cell: Point) -> Bool {
  if not @grid.has(cell) { return false }
  index = @grid.index(cell)
  owners = @owners[index]
  @grid.occupants[index] is none
    and not owners.has(group)
    and owners.has_all(@relations.containers[group])
    and @relations.overlapping[group].has_all(owners)
}

pub fn Territory.annex(edit self, group: Size, cell: Point) {
  require @is_open_to(group, cell)

  @owners[@grid.index(cell)].add(group)
}
