// Counts a region's patches and holes the plain way, by flooding, for checking the program's ways.
// A region is drawn as rows of text, with a # for each of its cells.

const straight = [(1, 0), (0, 1), (-1, 0), (0, -1)]
const straight_or_diagonal = [(1, 0), (1, 1), (0, 1), (-1, 1), (-1, 0), (-1, -1), (0, -1), (1, -1)]

pub fn patch_count(rows: [Text]) -> Int { count_areas(rows, true, straight) }

// Outlines leave an opening between two cells that only touch at a corner. One area is the outside.
pub fn hole_count(rows: [Text]) -> Int { count_areas(rows, false, straight_or_diagonal) - 1 }

// Counts the connected areas of cells that are held, or that aren't, with a free margin all around.
fn count_areas(rows: [Text], is_held: Bool, steps: [(Int, Int)]) -> Int {
  (width, height) = (rows[0].size + 2, rows.size + 2)
  var is_dry = List.filled_by(
    width * height,
    at => (rows.get(at / width - 1)?.get(at % width - 1) == '#') == is_held,
  )
  var count = 0, wet = List<Int>()
  for start in 0..is_dry.size {
    if not replace(edit is_dry[start], false) { continue }
    count += 1
    wet.push(start)
    while wet.pop() is some(at) {
      for (dx, dy) in steps {
        (x, y) = (at % width + dx, at / width + dy)
        if 0 <= x < width and 0 <= y < height and replace(edit is_dry[y * width + x], false) {
          wet.push(y * width + x)
        }
      }
    }
  }

  count
}

test "a ring has a hole, unless it's only closed at a corner" {
  expect patch_count(["###", "#.#", "###"]) == 1 and hole_count(["###", "#.#", "###"]) == 1
  expect patch_count(["##.", "#.#", "###"]) == 1 and hole_count(["##.", "#.#", "###"]) == 0
  expect patch_count([".#.", "#.#", ".#."]) == 4 and hole_count([".#.", "#.#", ".#."]) == 0
}
