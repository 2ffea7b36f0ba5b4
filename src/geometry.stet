// Shapes with whole coordinates, in pixels or in grid cells. y grows downward.

pub data Point { x: Int, y: Int }
pub data Extent { width: Int, height: Int }
pub data Rect { left: Int, top: Int, width: Int, height: Int }

pub fn Rect.at(corner: Point, extent: Extent) -> Rect {
  Rect { left: corner.x, top: corner.y, width: extent.width, height: extent.height }
}

pub fn Rect.of_cell(cell: Point) -> Rect { Rect { left: cell.x, top: cell.y, width: 1, height: 1 } }

// Returns the smallest rectangle of cells that has both of these.
pub fn Rect.of_cells(a: Point, b: Point) -> Rect {
  (left, top) = (min(a.x, b.x), min(a.y, b.y))
  Rect { left, top, width: max(a.x, b.x) - left + 1, height: max(a.y, b.y) - top + 1 }
}

pub fn Rect.right(self) -> Int { @left + @width }
pub fn Rect.bottom(self) -> Int { @top + @height }

pub fn Rect.moved(self, by: Point) -> Rect { Rect { ..self, left: @left + by.x, top: @top + by.y } }

// Returns the top left corner of something of this size that's in the middle.
pub fn Rect.centering(self, extent: Extent) -> Point {
  Point { x: @left + (@width - extent.width) / 2, y: @top + (@height - extent.height) / 2 }
}

// In clockwise order, each with the step that leads out through it.
pub table Side | dx: Int | dy: Int {
  top          | 0       | -1
  right        | 1       | 0
  bottom       | 0       | 1
  left         | -1      | 0
}

pub fn Side.clockwise(self) -> Side { Side.all[(Int(self) + 1) % 4] }
pub fn Side.counterclockwise(self) -> Side { Side.all[(Int(self) + 3) % 4] }
pub fn Side.is_horizontal(self) -> Bool { self is :top | :bottom }

// Returns the neighboring cell on that side.
pub fn Point.beyond(self, side: Side) -> Point { Point { x: @x + side.dx, y: @y + side.dy } }

// Moves toward a point that's straight across, up or down from this one.
pub fn Point.toward(self, target: Point, distance: Int) -> Point {
  Point { x: @x + (target.x - @x).sign() * distance, y: @y + (target.y - @y).sign() * distance }
}

// Measures along the axes, and not diagonally.
pub fn Point.distance_to(self, other: Point) -> Int { (other.x - @x).abs() + (other.y - @y).abs() }
