import bitset { BitSet }
import random
import ./flooding { hole_count, patch_count, region_rows }
import ./grid { Grid }
import ./relations { Relations }

const side = 8
const member = Point { x: 1, y: 1 }
const outsider = Point { x: 4, y: 4 }

fn with_area(rows: [Text], area: Rect) -> List<Text> {
  List.filled_by(side, y => {
    row = rows[y]
    if area.top <= y < area.bottom() {
      row[..area.left] + "#".repeat(area.width) + row[area.right()..]
    } else {
      row
    }
  })
}

test "an area is refused exactly when it's taken or would leave a hole" (seed: Int) {
  var grid = Grid.empty(side, side), rng = random.new(seed)
  grid.add_cluster(member)
  grid.add_cluster(outsider)
  relations = Relations.of([BitSet.of([0]), BitSet.new()], 1)
  var regions = Regions.new(Territory.new(relations, grid))
  for _ in 0..100 {
    (width, height) = (1 + rng.below(3), 1 + rng.below(3))
    area = Rect {
      left: rng.below(side - width + 1),
      top: rng.below(side - height + 1),
      width,
      height,
    }

    before = region_rows(regions.territory, 0)
    after = with_area(before, area)
    is_free = after.join("").count("#") == before.join("").count("#") + width * height
      and after[outsider.y][outsider.x] != '#'
    is_allowed = is_free and hole_count(after) == 0

    expect regions.add(0, area) == is_allowed
    expect region_rows(regions.territory, 0) == if is_allowed { after } else { before }
    expect regions.patch_count(0) == patch_count(region_rows(regions.territory, 0))
  }
}
