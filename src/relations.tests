// Groups 1 and 3 have the same items, which include all of group 0's. Group 2 crosses them.
fn sample() -> Relations {
  Relations.of([BitSet.of([0, 1, 3]), BitSet.of([1, 2, 3]), BitSet.of([2]), BitSet.new()], 4)
}

test "groups overlap if they share an item" {
  expect sample().overlapping.map(groups => groups.list())
    == [[0, 1, 3], [0, 1, 2, 3], [1, 2, 3], [0, 1, 2, 3]]
}

test "a group goes inside those that have all its items, and a twin inside the earlier one" {
  expect sample().containers.map(groups => groups.list()) == [[1, 3], [], [], [1]]
}

test "each group comes after its containers" (masks: List<u8>) {
  relations = Relations.of(masks.map(mask => BitSet.of_words([u64(mask % 16)])), 4)
  expect relations.outer_first.sorted() == [0, 1, 2, 3]
  for position, group in relations.outer_first {
    expect BitSet.of(relations.outer_first[..position]).has_all(relations.containers[group])
  }
}
