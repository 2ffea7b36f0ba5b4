import bitset { BitSet }
import ./samples { grid_of }

// Each word is a cell: the letters of a cluster's groups, "-" for a cluster in none, or "." for no
// cluster. Returns the region of one group, with a # for each of its cells, gutters included.
fn region(letter: u8, rows: [Str]) -> List<Text> {
  var memberships = List<BitSet>(), occupants = List<Size?>(), group_count = 0
  for word in rows.join(" ").words() {
    occupants.push(if word == "." { none } else { some(Size(memberships.size)) })
    if word == "." { continue }
    groups = word.trim_chars("-").bytes.map(each => Size(each - 'a'))
    for group in groups { group_count = max(group_count, group + 1) }
    memberships.push(BitSet.of(groups))
  }

  relations = Relations.of(memberships, group_count)
  territory = grow(relations, grid_of(occupants.size / rows.size, occupants))
  List.filled_by(territory.grid.rows, y => {
    List
      .filled_by(territory.grid.columns, x => if territory.holds(letter - 'a', Point { x, y }) {
        "#"
      } else {
        "."
      })
      .join("")
  })
}

test "members that are side by side become one solid patch" {
  expect region('a', ["a ab", "a a"]) == [".....", ".###.", ".###.", ".###.", "....."]
  expect region('b', ["a ab", "a ab"]) == [".....", "...#.", "...#.", "...#.", "....."]
}

test "a ring of members around an outsider is left open" {
  expect region('a', ["a a a", "a - a", "a a a"]) == [
    ".......",
    ".#####.",
    ".#...#.",
    ".#...#.",
    ".#.....",
    ".#####.",
    ".......",
  ]
}

test "a corridor goes around an outsider" {
  expect region('a', ["a - a"]) == [".#####.", ".#...#.", "......."]
}

test "a contained group follows its container's corridor" {
  expect region('a', ["ab - ab a"]) == [".........", ".#...###.", ".#######."]
  expect region('b', ["ab - ab a"]) == [".........", ".#...#...", ".#####..."]
}

test "a corridor goes the long way rather than cross a group that it shares nothing with" {
  rows = ["a b", "b a"]
  expect region('a', rows) == [".....", ".#...", ".###.", "...#.", "....."]
  expect region('b', rows) == ["####.", "#..#.", "#....", "##...", "....."]
}

test "a group stays split if there's no way through its container" {
  expect region('b', ["ab a ab"]) == [".......", ".#...#.", "......."]
}

test "a notch is filled, unless an outsider is in it" {
  expect region('a', ["a a", "a ."]) == [".....", ".###.", ".###.", ".###.", "....."]
  expect region('a', ["a a", "a -"]) == [".....", ".###.", ".#...", ".#...", "....."]
}
