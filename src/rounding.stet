// Replaces each corner of the outlines with a quarter of a circle.
import ./geometry { Point }
import ./layout { Corner, Outline }

// If these differed by much more, a sharp corner could cut across a round one in the next lane.
const min_radius = 5
const max_radius = 16

// The curves of corners that are this far apart, across or down, can't meet.
const reach = 2 * max_radius

pub data Arc { from: Point, to: Point, radius: Int, turns_right: Bool }

// Returns the arcs of each outline. Straight lines join them.
pub fn round(outlines: [Outline]) -> List<List<Arc>> {
  bends = outlines.map(outline => bends_of(outline.corners))
  by_square = bends.flat_map(each => each).group_by(bend => square_of(bend.point))
  bends.map(
    of_outline => of_outline.map(bend => bend.arc(min(bend.radius(), clearance(bend, by_square))))
  )
}

// A corner, with the corners before and after it.
data Bend { previous: Point, point: Point, next: Point, depth: Int }

fn bends_of(corners: [Corner]) -> List<Bend> {
  count = corners.size
  List.filled_by(count, i => {
    (previous, next) = (corners[(i + count - 1) % count].point, corners[(i + 1) % count].point)
    Bend { previous, point: corners[i].point, next, depth: corners[i].depth }
  })
}

// Returns the diagonal step from the corner toward the center of its curve.
fn Bend.inward(self) -> Point {
  Point {
    x: (@previous.x + @next.x - 2 * @point.x).sign(),
    y: (@previous.y + @next.y - 2 * @point.y).sign(),
  }
}

fn Bend.turns_right(self) -> Bool {
  (@point.x - @previous.x) * (@next.y - @point.y) > (@point.y - @previous.y) * (@next.x - @point.x)
}

// The lane on the outside of a bend curves more widely, so that neighbors look concentric.
fn Bend.radius(self) -> Int {
  ideal = if @turns_right() { max_radius + min_radius - @depth } else { min_radius + @depth }
  shorter_edge = min(@point.distance_to(@previous), @point.distance_to(@next))
  min(ideal.clamp(min_radius, max_radius), shorter_edge / 2)
}

fn Bend.arc(self, radius: Int) -> Arc {
  (from, to) = (@point.toward(@previous, radius), @point.toward(@next, radius))
  Arc { from, to, radius, turns_right: @turns_right() }
}

fn square_of(point: Point) -> (Int, Int) { (point.x / reach, point.y / reach) }

// Two corners that point through each other would merge into one line if both were widely rounded.
// This returns the largest radius that leaves such crossings square.
fn clearance(bend: Bend, by_square: Map<(Int, Int), List<Bend>>) -> Int {
  (column, row) = square_of(bend.point)
  inward = bend.inward()
  var radius = max_radius
  for square in [
    (column, row),
    (column + inward.x, row),
    (column, row + inward.y),
    (column + inward.x, row + inward.y),
  ] {
    nearby = by_square.get(square) else continue
    for other in nearby {
      if other.inward() != Point { x: -inward.x, y: -inward.y } { continue }
      across = (other.point.x - bend.point.x) * inward.x
      down = (other.point.y - bend.point.y) * inward.y
      if 0 < across < reach and 0 < down < reach { radius = min(radius, min(across, down)) }
    }
  }

  radius
}
