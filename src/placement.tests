import ./catalog

fn arranged(input: Str, seed: Int = 1) -> Layout {
  arrange(Content.of(catalog.parse(input)), Search { seed, effort: 2 })
}

fn corner_counts(layout: Layout) -> List<Int> {
  layout.outlines.map(outline => outline.corners.size)
}

test "two groups that overlap are two rectangles" {
  expect corner_counts(arranged("X: a, both\nY: b, both")) == [4, 4]
}

test "a seed always gives the same picture" {
  input = "X: a, b, c, d\nY: b, d, e, f\nZ: c, d, f, g"
  expect arranged(input, 7) == arranged(input, 7)
}
