// Shapes with whole coordinates, in pixels or in grid cells. y grows downward.

pub data Point { x: Int, y: Int }
pub data Extent { width: Int, height: Int }
pub data Rect { left: Int, top: Int, width: Int, height: Int }

pub fn Rect.at(corner: Point, extent: Extent) -> Rect {
  Rect { left: corner.x, top: corner.y, width: extent.width, height: extent.height }
}

pub fn Rect.right(self) -> Int { @left + @width }
pub fn Rect.bottom(self) -> Int { @top + @height }

pub fn Rect.moved(self, by: Point) -> Rect { Rect { ..self, left: @left + by.x, top: @top + by.y } }

// In clockwise order, each with the step that leads out through it.
pub table Side | dx: Int | dy: Int {
  top          | 0       | -1
  right        | 1       | 0
  bottom       | 0       | 1
  left         | -1      | 0
}

pub fn Side.clockwise(self) -> Side { Side.all[(Int(self) + 1) % 4] }
pub fn Side.counterclockwise(self) -> Side { Side.all[(Int(self) + 3) % 4] }
pub fn Side.is_horizontal(self) -> Bool { self is :top | :bottom }

// Returns the neighboring cell on that side.
pub fn Point.beyond(self, side: Side) -> Point { Point { x: @x + side.dx, y: @y + side.dy } }
