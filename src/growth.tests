import bitset { BitSet }
import random
import ./flooding { fewest_patches, hole_count, patch_count, region_rows }
import ./samples { grid_of, shuffled_grid }

// Each word is a cell: the letters of a cluster's groups, "-" for a cluster in none, or "." for no
// cluster. Returns the region of one group, with a # for each of its cells, gutters included.
fn region(letter: u8, rows: [Str]) -> List<Text> {
  var memberships = List<BitSet>(), occupants = List<Size?>(), group_count = 0
  for word in rows.join(" ").words() {
    occupants.push(if word == "." { none } else { some(Size(memberships.size)) })
    if word == "." { continue }
    groups = word.trim_chars("-").bytes.map(each => Size(each - 'a'))
    for group in groups { group_count = max(group_count, group + 1) }
    memberships.push(BitSet.of(groups))
  }

  relations = Relations.of(memberships, group_count)
  territory = grow(relations, grid_of(occupants.size / rows.size, occupants))
  region_rows(territory, letter - 'a')
}

test "members that are side by side become one solid patch" {
  expect region('a', ["a ab", "a a"]) == [".....", ".###.", ".###.", ".###.", "....."]
  expect region('b', ["a ab", "a ab"]) == [".....", "...#.", "...#.", "...#.", "....."]
}

test "a ring of members around an outsider is left open" {
  expect region('a', ["a a a", "a - a", "a a a"]) == [
    ".......",
    ".#####.",
    ".#...#.",
    ".#...#.",
    ".#.....",
    ".#####.",
    ".......",
  ]
}

test "a corridor goes around an outsider" {
  expect region('a', ["a - a"]) == [".#####.", ".#...#.", "......."]
}

test "a contained group follows its container's corridor" {
  expect region('a', ["ab - ab a"]) == [".........", ".#...###.", ".#######."]
  expect region('b', ["ab - ab a"]) == [".........", ".#...#...", ".#####..."]
}

test "a corridor goes the long way rather than cross a group that it shares nothing with" {
  rows = ["a b", "b a"]
  expect region('a', rows) == [".....", ".#...", ".###.", "...#.", "....."]
  expect region('b', rows) == ["####.", "#..#.", "#....", "##...", "....."]
}

test "a group stays split if there's no way through its container" {
  expect region('b', ["ab a ab"]) == [".......", ".#...#.", "......."]
}

test "a notch is filled, unless an outsider is in it" {
  expect region('a', ["a a", "a ."]) == [".....", ".###.", ".###.", ".###.", "....."]
  expect region('a', ["a a", "a -"]) == [".....", ".###.", ".#...", ".#...", "....."]
}

// Marks with a + each cell that the group could still take, by the rules in NOTES.md alone.
fn with_open_cells(territory: Territory, memberships: [BitSet], group: Size) -> List<Text> {
  own = memberships.filter(groups => groups.has(group))
  others = List
    .filled_by(territory.relations.group_count(), other => other)
    .filter(other => other != group)
  strangers = others.filter(other => not own.any(groups => groups.has(other)))
  containers = others.filter(other => {
    own.all(groups => groups.has(other))
      and (other < group or memberships.count(groups => groups.has(other)) > own.size)
  })

  List.filled_by(territory.grid.rows, y => {
    var row = ""
    for x in 0..territory.grid.columns {
      cell = Point { x, y }
      is_open = territory.grid.occupant(cell) is none
        and containers.all(other => territory.holds(other, cell))
        and not strangers.any(other => territory.holds(other, cell))
      row.push(if territory.holds(group, cell) { '#' } else if is_open { '+' } else { '.' })
    }

    row
  })
}

// Growing also panics if a corridor is refused.
fn expect_sound_regions(memberships: [BitSet], group_count: Size, placement: Grid) {
  relations = Relations.of(memberships, group_count)
  territory = grow(relations, placement)
  for group in 0..group_count {
    rows = region_rows(territory, group)
    expect hole_count(rows) == 0
    expect patch_count(rows) == fewest_patches(with_open_cells(territory, memberships, group))
  }
}

// Tries every way to fill the cells with these kinds of cluster. None is an empty cell.
fn expect_sound_in_every_placement(columns: Int, rows: Int, kinds: [List<Size>?]) {
  for number in 0..kinds.size.pow(columns * rows) {
    var grid = Grid.empty(columns, rows), memberships = List<BitSet>()
    for index in 0..columns * rows {
      groups = kinds[number / kinds.size.pow(index) % kinds.size] else continue
      grid.add_cluster(grid.cell(index))
      memberships.push(BitSet.of(groups))
    }

    expect_sound_regions(memberships, 2, grid)
  }
}

test "regions have no holes and are joined where they can be, in every small placement" {
  set_time_limit(120s)
  expect_sound_in_every_placement(3, 3, [some([0]), some([1]), none])
  expect_sound_in_every_placement(3, 2, [some([0]), some([1]), some([0, 1]), some([]), none])
}

// Each cluster is in each group by this chance, and some groups are put inside an earlier one.
fn expect_sound_when_shuffled(cluster_count: Size, group_count: Size, chance: F64, seed: Int) {
  var rng = random.new(seed), memberships = List.filled(cluster_count, BitSet.new())
  for group in 0..group_count {
    parent = if rng.chance(0.3) { rng.below(group + 1) } else { group }
    for edit groups in memberships {
      if rng.chance(chance) { groups.add_all(BitSet.of([group, parent])) }
    }
  }

  expect_sound_regions(memberships, group_count, shuffled_grid(cluster_count, edit rng))
}

type ClusterCount = Int where 1 <= it <= 80
type GroupCount = Int where 1 <= it <= 12

test "regions have no holes and are joined where they can be, in a tangle" (
  clusters: ClusterCount,
  groups: GroupCount,
  seed: Int,
) {
  set_time_limit(120s)
  expect_sound_when_shuffled(clusters, groups, [0.1, 0.3, 0.7][seed.floor_mod(3)], seed)
}

test "regions have no holes and are joined where they can be, among 1,000 clusters" {
  set_time_limit(120s)
  (groups, chance) = each((3, 0.8), (10, 0.5), (10, 0.1), (70, 0.02))
  expect_sound_when_shuffled(1000, groups, chance, 1)
}
