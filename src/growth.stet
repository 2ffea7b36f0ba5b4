// Grows a region for each group, from the cells of its clusters.
import ./corridors
import ./geometry { Point, Rect }
import ./grid { Grid }
import ./regions { Regions }
import ./relations { Relations }
import ./territory { Territory }
import ./tracing

// A region can only go where its containers have been, so each stage takes containers first.
pub fn grow(relations: Relations, placement: Grid) -> Territory {
  // What's proved of a Territory is about these groups and all of these clusters.
  claim identical(result.relations, relations)
    and result.grid.cluster_count == placement.cluster_count

  var regions = Regions.new(Territory.new(relations, placement.with_gutters()))
  for group in relations.outer_first { link_neighbors(edit regions, group) }
  for group in relations.outer_first { corridors.join_patches(edit regions, group) }

  // Notches are only filled once every group has had the chance of a corridor. A container that's
  // been filled out may have room for a corridor that it lacked before.
  for group in relations.outer_first {
    corridors.join_patches(edit regions, group)
    fill_notches(edit regions, group)
  }

  regions.into_territory()
}

// Takes the gutter between each two members that are side by side.
fn link_neighbors(edit regions: Regions, group: Size) {
  for member in copy regions.cells(group) {
    (left, above) = (member.beyond(:left), member.beyond(:top))
    if regions.holds(group, left.beyond(:left)) { regions.add(group, Rect.of_cell(left)) }
    if not regions.holds(group, above.beyond(:top)) { continue }

    // Among four members, the crossing has to go first, or the last gutter would close a ring.
    crossing = above.beyond(:left)
    if [left, crossing.beyond(:left), crossing.beyond(:top)].all(
      cell => regions.holds(group, cell)
    ) {
      regions.add(group, Rect.of_cell(crossing))
    }

    regions.add(group, Rect.of_cell(above))
  }
}

// Squares off a region: where its border turns left, it takes the rectangle between the two edges.
fn fill_notches(edit regions: Regions, group: Size) {
  var has_grown = true
  while has_grown {
    has_grown = false
    for border in tracing.trace_group(regions.territory, group) {
      for index, edge in border.edges {
        next = border.edges[(index + 1) % border.edges.size]
        if next.side != edge.side.counterclockwise() { continue }
        notch = Rect.of_cells(edge.first.beyond(edge.side), next.last.beyond(next.side))
        if regions.add(group, notch) { has_grown = true }
      }
    }
  }
}
