import ./samples { grid_of }

// Group 0 contains group 1, and group 2 shares nothing with them.
fn sample() -> Relations {
  Relations.of([BitSet.of([0, 1]), BitSet.of([0]), BitSet.of([2])], 3)
}

fn in_a_row() -> Grid { grid_of(4, [0, 1, 2, none]) }

const spare = Point { x: 3, y: 0 }

test "a region starts as its members' cells, and can't take an outsider's or leave the grid" {
  relations = sample()
  territory = Territory.new(relations, in_a_row())
  expect [0, 1, 2, 3].map(x => territory.holds(0, Point { x, y: 0 })) == [true, true, false, false]
  expect not territory.is_open_to(1, Point { x: 1, y: 0 })
  expect not territory.is_open_to(0, Point { x: 4, y: 0 })
}

test "a contained group can only follow its container, and an unrelated one can't join them" {
  relations = sample()
  var territory = Territory.new(relations, in_a_row())
  expect not territory.is_open_to(1, spare) and territory.is_open_to(2, spare)

  territory.annex(0, spare)
  expect territory.holds(0, spare)
  expect territory.is_open_to(1, spare) and not territory.is_open_to(2, spare)
}
