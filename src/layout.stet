// Turns a grid of clusters into positions in pixels.
import ./content { Content }
import ./geometry { Extent, Point }
import ./grid { Grid }

// The space around a block of cards.
const block_margin = 8

pub data Layout {
  extent: Extent,
  blocks: List<Point>,  // the top left corner of each cluster's block
}

// A row or a column of the grid. It's as large as the largest thing in it.
data Track { start: Int = 0, room: Int = 0 }

fn Track.end(self) -> Int { @start + @room }
fn Track.make_room(edit self, size: Int) { @room = max(@room, size) }

// Returns where something of this size starts, if it's centered.
fn Track.center(self, size: Int) -> Int { @start + (@room - size) / 2 }

// Puts the tracks one after another, and returns their total size.
fn line_up(edit tracks: [Track]) -> Int {
  var position = 0
  for edit track in tracks {
    track.start = position
    position = track.end()
  }

  position
}

pub fn Layout.of(content: Content, placement: Grid) -> Layout {
  grid = placement.with_gutters()
  var columns = List.filled(grid.columns, Track {}), rows = List.filled(grid.rows, Track {})
  for index, occupant in grid.occupants {
    cluster = occupant else continue
    Extent { width, height } = content.blocks[cluster].extent
    columns[grid.cell(index).x].make_room(width + 2 * block_margin)
    rows[grid.cell(index).y].make_room(height + 2 * block_margin)
  }

  extent = Extent { width: line_up(edit columns), height: line_up(edit rows) }
  var blocks = List.filled(content.blocks.size, Point { x: 0, y: 0 })
  for index, occupant in grid.occupants {
    cluster = occupant else continue
    Extent { width, height } = content.blocks[cluster].extent
    Point { x, y } = grid.cell(index)
    blocks[cluster] = Point { x: columns[x].center(width), y: rows[y].center(height) }
  }

  Layout { extent, blocks }
}
