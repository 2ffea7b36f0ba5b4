// Shapes with whole coordinates, in pixels or in grid cells. y grows downward.

pub data Point { x: Int, y: Int }
pub data Extent { width: Int, height: Int }
pub data Rect { left: Int, top: Int, width: Int, height: Int }

pub fn Rect.at(corner: Point, extent: Extent) -> Rect {
  Rect { left: corner.x, top: corner.y, width: extent.width, height: extent.height }
}

pub fn Rect.right(self) -> Int { @left + @width }
pub fn Rect.bottom(self) -> Int { @top + @height }

pub fn Rect.moved(self, by: Point) -> Rect { Rect { ..self, left: @left + by.x, top: @top + by.y } }
