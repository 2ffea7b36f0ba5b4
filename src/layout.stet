// Turns a grid of clusters into outlines and positions, in pixels.
import ./content { Content }
import ./geometry { Extent, Point, Rect }
import ./grid { Grid, is_gutter }
import ./growth
import ./lanes { gap }
import ./lettering { Caption }
import ./relations { goes_inside }
import ./territory { Territory }
import ./tracing { Border, Edge }
import ./tracks { Tracks, share_a_border }

pub const stroke_width = 2

// The space between a block of cards, or a tag, and the nearest lane beside it.
const margin = 8

// `depth` is how far the outer of the corner's two edges is from its grid line.
pub data Corner { point: Point, depth: Int }

// One patch of a group. Its corners go clockwise, and its tag, which shows the name, is on its
// line.
pub data Outline { group: Size, corners: List<Corner>, tag: Rect }

pub data Layout {
  extent: Extent,
  blocks: List<Point>,      // the top left corner of each cluster's block
  outlines: List<Outline>,  // containers come before what they contain
}

pub fn Layout.of(content: Content, placement: Grid) -> Layout {
  // The grid has all of the content's clusters.
  proved require placement.cluster_count == content.clusters.size

  territory = growth.grow(content.relations, placement)
  grid = territory.grid
  var tracks = Tracks.new(grid.columns, grid.rows)
  for index, occupant in grid.occupants {
    cluster = occupant else continue
    Extent { width, height } = content.blocks[cluster].extent
    tracks.make_room(grid.cell(index), Extent {
      width: width + 2 * margin,
      height: height + 2 * margin,
    })
  }

  routes = find_routes(edit tracks, territory, content.tags)
  extent = tracks.line_up()
  var blocks = List.filled(content.blocks.size, Point { x: 0, y: 0 })
  for index, occupant in grid.occupants {
    cluster = occupant else continue
    blocks[cluster] = tracks.room(grid.cell(index)).centering(content.blocks[cluster].extent)
  }

  Layout { extent, blocks, outlines: routes.map(route => route.outline(tracks)) }
}

// A border that has its lanes. `depths` has one number for each of its edges.
data Route { border: Border, depths: List<Int>, tag: Extent, tag_place: TagPlace }

// The tag goes on this edge, above this cell.
data TagPlace { edge: Int, cell: Point }

// Wherever the two share a border, `inner` is further in than `outer`, with a gap between them.
spec fn keeps_inside(inner: Route, outer: Route) -> Bool {
  every i in 0..min(inner.border.edges.size, inner.depths.size) {
    every o in 0..min(outer.border.edges.size, outer.depths.size) {
      if share_a_border(outer.border.edges[o], inner.border.edges[i]) {
        inner.depths[i] >= outer.depths[o] + gap
      }
    }
  }
}

spec fn has_lanes(tracks: Tracks, route: Route) -> Bool {
  route.depths.size == route.border.edges.size
    and every index, edge in route.border.edges { tracks.has_lane(edge, route.depths[index]) }
}

// Containers are traced first, so they get the outer lanes.
fn find_routes(edit tracks: Tracks, territory: Territory, tags: [Caption]) -> List<Route> {
  claim result.map(route => route.border) == tracing.trace(territory)
  claim every route in result { has_lanes(tracks, route) }

  // No two outlines run along each other.
  claim every later in 0..result.size {
    every earlier in 0..later { keeps_inside(result[later], result[earlier]) }
  }

  // A contained group's outline is inside its container's.
  claim every inner in result {
    every outer in result {
      if goes_inside(territory.relations.memberships, inner.border.group, outer.border.group) {
        keeps_inside(inner, outer)
      }
    }
  }

  borders = tracing.trace(territory)
  var routes = List<Route>()
  for border in take borders {
    tag = tags[border.group].extent
    routes.push(find_lanes(edit tracks, territory, border, tag))
  }

  routes
}

fn find_lanes(
  edit tracks: Tracks,
  territory: Territory,
  take border: Border,
  tag: Extent,
) -> Route {
  claim result.border == old border and has_lanes(tracks, result)
  claim every earlier: Route {
    if has_lanes(old tracks, earlier) {
      has_lanes(tracks, earlier) and keeps_inside(result, earlier)
    }
  }

  tag_place = place_tag(territory, border)
  tracks.make_room(tag_place.cell, Extent { width: tag.width + 2 * margin, height: 0 })

  // The tag's edge takes a lane as thick as the tag, so no other outline can run behind it.
  var depths = List<Int>()
  for index, edge in border.edges {
    invariant depths.size == index

    depths.push(
      tracks.add_edge(edge, if index == tag_place.edge { tag.height } else { stroke_width })
    )
  }

  Route { border, depths, tag, tag_place }
}

// A name is clearest along the top, where the patch is broad and the fewest other groups are.
fn place_tag(territory: Territory, border: Border) -> TagPlace {
  var places = List<TagPlace>()
  for index, edge in border.edges {
    if edge.side != :top { continue }
    for x in edge.first.x..=edge.last.x {
      places.push(TagPlace { edge: index, cell: Point { x, y: edge.first.y } })
    }
  }

  best = places.min_by(place => {
    (is_gutter(place.cell.x), is_gutter(place.cell.y), territory.owner_count(place.cell))
  })

  best else panic("every patch has a top edge")
}

fn Route.outline(self, tracks: Tracks) -> Outline {
  edges = @border.edges
  count = edges.size
  lines = List.filled_by(count, i => tracks.inset(edges[i].first, edges[i].side, @depths[i]))
  corners = List.filled_by(count, i => {
    previous = (i + count - 1) % count
    (x, y) = if edges[i].side.is_horizontal() {
      (lines[previous], lines[i])
    } else {
      (lines[i], lines[previous])
    }

    Corner { point: Point { x, y }, depth: min(@depths[previous], @depths[i]) }
  })

  left = tracks.room(@tag_place.cell).left + margin
  top = lines[@tag_place.edge] - @tag.height / 2
  Outline { group: @border.group, corners, tag: Rect.at(Point { x: left, y: top }, @tag) }
}
