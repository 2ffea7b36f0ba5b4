import ./list

fn arranged(input: Str, seed: Int = 1) -> Layout {
  arrange(Content.of(list.parse(input)), Search { seed, effort: 2 })
}

fn corner_counts(layout: Layout) -> List<Int> {
  layout.outlines.map(outline => outline.corners.size)
}

test "two groups that overlap are two rectangles" {
  expect corner_counts(arranged("X: a, both\nY: b, both")) == [4, 4]
}

test "a seed always gives the same picture" {
  input = "X: a, b, c, d\nY: b, d, e, f\nZ: c, d, f, g"
  expect arranged(input, 7) == arranged(input, 7)
}

test "no attempt is clearer than the picture that's chosen" {
  content = Content.of(list.parse("W: a, c, e, h\nX: a, b, c, d\nY: b, d, e, f\nZ: c, d, f, g"))
  costs = List.filled_by(attempts, index => {
    var rng = random.stream(1, index)
    cost(attempt(content, 1, edit rng))
  })

  expect costs.min() != costs.max()
  expect costs.min() == cost(arrange(content, Search { seed: 1, effort: 1 }))
}

test "three groups with every overlap are each in one patch, with few corners" {
  counts = corner_counts(arranged("X: a, b, c, d\nY: b, d, e, f\nZ: c, d, f, g"))
  expect counts.size == 3 and counts.sum() <= 14
}

test "refining a poor draft makes nested groups into rectangles" {
  content = Content.of(list.parse("W: a, b, c, d, e\nX: a, e\nY: b, d\nZ: a\nV: b\n: f"))
  draft = Grid.in_order(content.clusters.size)
  var rng = random.new(1)
  expect corner_counts(Layout.of(content, draft)) != [4, 4, 4, 4, 4]
  expect corner_counts(refine(content, draft, 500, edit rng)) == [4, 4, 4, 4, 4]
}
