// Sizes the grid's rows and columns to hold what's in them and the outlines along their sides.
import ./geometry { Extent, Point, Rect, Side }
import ./lanes { Band, Lanes, gap }
import ./tracing { Edge }

// The narrowest that a region gets between its own outlines, in pixels.
const corridor_width = 8

// A row or a column. From its `start`, it has lanes, then room that no outline runs along, and then
// lanes again.
data Track {
  start: Int = 0,
  before: Lanes = Lanes.new(),
  room: Int = 0,
  after: Lanes = Lanes.new(),
}

fn Track.room_start(self) -> Int { @start + @before.depth }
fn Track.end(self) -> Int { @room_start() + @room + @after.depth }

// Positions are only final once `line_up` has been called.
pub type Tracks { columns: List<Track>, rows: List<Track> }

// Two edges share a border if they follow the same side of a row or a column, and overlap there.
pub spec fn share_a_border(a: Edge, b: Edge) -> Bool {
  a.side == b.side
    and line_of(a) == line_of(b)
    and start_of(a) <= end_of(b)
    and start_of(b) <= end_of(a)
}

spec fn line_of(edge: Edge) -> Int {
  if edge.side is :top | :bottom { edge.first.y } else { edge.first.x }
}

// These are the grid lines across the edge's two ends.
spec fn start_of(edge: Edge) -> Int {
  if edge.side is :top | :bottom {
    min(edge.first.x, edge.last.x)
  } else {
    min(edge.first.y, edge.last.y)
  }
}

spec fn end_of(edge: Edge) -> Int {
  if edge.side is :top | :bottom {
    max(edge.first.x, edge.last.x) + 1
  } else {
    max(edge.first.y, edge.last.y) + 1
  }
}

// Returns true if a lane has been set aside for this edge at this depth.
pub spec fn Tracks.has_lane(self, edge: Edge, depth: Int) -> Bool {
  any band in @bands_along(edge.side, line_of(edge)) {
    band.from == start_of(edge) and band.to == end_of(edge) and band.near <= depth <= band.far
  }
}

spec fn Tracks.bands_along(self, side: Side, line: Int) -> [Band] {
  track = (if side is :top | :bottom { @rows.get(line) } else { @columns.get(line) }) else return []
  if side is :top | :left { track.before.bands } else { track.after.bands }
}

pub fn Tracks.new(columns: Int, rows: Int) -> Tracks {
  Tracks { columns: List.filled(columns, Track {}), rows: List.filled(rows, Track {}) }
}

pub fn Tracks.make_room(edit self, cell: Point, extent: Extent) {
  claim every edge: Edge {
    every depth: Int {
      if (old self).has_lane(edge, depth) { @has_lane(edge, depth) }
    }
  }

  @columns[cell.x].room = max(@columns[cell.x].room, extent.width)
  @rows[cell.y].room = max(@rows[cell.y].room, extent.height)
}

// Finds a lane for the edge, and returns how far that is from the grid line.
pub fn Tracks.add_edge(edit self, edge: Edge, thickness: Size) -> Int {
  claim @has_lane(edge, result)

  // Earlier edges keep their lanes, and this one is further in than any that it shares a border
  // with.
  claim every earlier: Edge {
    every depth: Int {
      if (old self).has_lane(earlier, depth) {
        @has_lane(earlier, depth) and (result >= depth + gap or not share_a_border(earlier, edge))
      }
    }
  }

  Edge { side, first, last } = edge
  (a, b) = if side.is_horizontal() { (first.x, last.x) } else { (first.y, last.y) }
  edit track = if side.is_horizontal() { @rows[first.y] } else { @columns[first.x] }
  track.room = max(track.room, corridor_width)
  edit lanes = if side is :top | :left { track.before } else { track.after }
  lanes.add(min(a, b), max(a, b) + 1, thickness)
}

// Puts the tracks one after another, and returns their total size.
pub fn Tracks.line_up(edit self) -> Extent {
  Extent { width: set_starts(edit @columns), height: set_starts(edit @rows) }
}

fn set_starts(edit tracks: [Track]) -> Int {
  var position = 0
  for edit track in tracks {
    track.start = position
    position = track.end()
  }

  position
}

// Returns the part of a cell that no outline crosses.
pub fn Tracks.room(self, cell: Point) -> Rect {
  (column, row) = (@columns[cell.x], @rows[cell.y])
  Rect { left: column.room_start(), top: row.room_start(), width: column.room, height: row.room }
}

// Returns the x or the y of a line that's `depth` inside one side of a cell.
pub fn Tracks.inset(self, cell: Point, side: Side, depth: Int) -> Int {
  match side {
    :top => @rows[cell.y].start + depth
    :right => @columns[cell.x].end() - depth
    :bottom => @rows[cell.y].end() - depth
    :left => @columns[cell.x].start + depth
  }
}
