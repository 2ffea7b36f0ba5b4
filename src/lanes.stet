// Keeps outlines apart where they share a border, by setting each further in than those before it.

// In pixels. The first outline is set in too, to keep it clear of those across the grid line.
const first_depth = 4
pub const gap = 4

// A stretch of outline, from one grid line to another, that fills the pixels from `near` to `far`,
// counting inward from the grid line that it follows.
pub data Band { from: Int, to: Int, near: Int, far: Int }

// Stretches that only meet at their ends count too, since both turn a corner there.
fn Band.meets(self, from: Int, to: Int) -> Bool { @from <= to and from <= @to }

// The outlines along one side of one row or column.
pub type Lanes { pub readonly bands: List<Band> = [], pub readonly depth: Int = 0 }
  // Where two outlines meet, the later one is further in, with a gap between them.
  claim every later in 0..@bands.size {
    every earlier in 0..later {
      if @bands[earlier].from <= @bands[later].to and @bands[later].from <= @bands[earlier].to {
        @bands[later].near >= @bands[earlier].far + gap
      }
    }
  }

  // All of them fit in `depth`.
  claim every band in @bands { 0 < band.near and band.far <= @depth }

pub fn Lanes.new() -> Lanes { Lanes {} }

// Returns the depth of the new band's middle.
pub fn Lanes.add(edit self, from: Int, to: Int, thickness: Size) -> Int {
  claim @bands.size == (old @bands).size + 1 and @bands[..@bands.size - 1] == old @bands
  claim @bands.last() is some(band)
    and band.from == from
    and band.to == to
    and band.far - band.near == thickness
    and result == band.near + thickness / 2

  var near = first_depth
  for band in @bands {
    if band.meets(from, to) { near = max(near, band.far + gap) }
  }

  @bands.push(Band { from, to, near, far: near + thickness })
  @depth = max(@depth, near + thickness)
  near + thickness / 2
}

test "outlines share a lane unless they meet, even at one end" {
  var lanes = Lanes.new()
  expect lanes.add(0, 2, 2) == 5 and lanes.add(3, 5, 2) == 5
  expect lanes.add(5, 6, 20) == 20
  expect lanes.add(1, 3, 2) == 11 and lanes.add(0, 6, 2) == 35
  expect lanes.depth == 36
}
