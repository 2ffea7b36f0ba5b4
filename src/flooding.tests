// Counts a region's patches and holes the plain way, by flooding, for checking the program's ways.
// A region is drawn as rows of text, with a # for each of its cells.
import ./geometry { Point }
import ./territory { Territory }

const straight = [(1, 0), (0, 1), (-1, 0), (0, -1)]
const straight_or_diagonal = [(1, 0), (1, 1), (0, 1), (-1, 1), (-1, 0), (-1, -1), (0, -1), (1, -1)]

pub fn region_rows(territory: Territory, group: Int) -> List<Text> {
  List.filled_by(territory.grid.rows, y => {
    var row = ""
    for x in 0..territory.grid.columns {
      row.push(if territory.holds(group, Point { x, y }) { '#' } else { '.' })
    }

    row
  })
}

pub fn patch_count(rows: [Text]) -> Int { count_areas(rows, '#', "#", straight) }

// Counts the patches that would be left if the region also took every cell that's marked with a +.
pub fn fewest_patches(rows: [Text]) -> Int { count_areas(rows, '#', "#+", straight) }

// Outlines leave an opening between two cells that only touch at a corner. One area is the outside.
pub fn hole_count(rows: [Text]) -> Int { count_areas(rows, '.', ".", straight_or_diagonal) - 1 }

// Floods from the cells that have one mark, through those that have any of several, and counts the
// separate floods. The rows get a margin of dots.
fn count_areas(rows: [Text], from: u8, through: Str, steps: [(Int, Int)]) -> Int {
  (width, height) = (rows[0].size + 2, rows.size + 2)
  marks =
    List.filled_by(width * height, at => rows.get(at / width - 1)?.get(at % width - 1) else '.')
  var is_dry = marks.map(mark => through.bytes.has(mark)), count = 0, wet = List<Int>()
  for start, mark in marks {
    if mark != from or not replace(edit is_dry[start], false) { continue }
    count += 1
    wet.push(start)
    while wet.pop() is some(at) {
      for (dx, dy) in steps {
        (x, y) = (at % width + dx, at / width + dy)
        if 0 <= x < width and 0 <= y < height and replace(edit is_dry[y * width + x], false) {
          wet.push(y * width + x)
        }
      }
    }
  }

  count
}

test "a ring has a hole, unless it's only closed at a corner" {
  expect patch_count(["###", "#.#", "###"]) == 1 and hole_count(["###", "#.#", "###"]) == 1
  expect patch_count(["##.", "#.#", "###"]) == 1 and hole_count(["##.", "#.#", "###"]) == 0
  expect patch_count([".#.", "#.#", ".#."]) == 4 and hole_count([".#.", "#.#", ".#."]) == 0
}

test "patches can be joined through open cells, but not across a corner" {
  expect fewest_patches(["#+#", "...", "+.+"]) == 1 and fewest_patches(["#+.", "..#"]) == 2
}
