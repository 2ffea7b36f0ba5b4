import ./list

fn layout_of(input: Str) -> Layout {
  content = Content.of(list.parse(input))
  Layout.of(content, Grid.in_order(content.clusters.size))
}

test "the second of two groups on one border is a lane further in" {
  [outer, inner] = layout_of("X: a\nY: a").outlines else panic("there are two groups")
  expect outer.group == 0 and inner.group == 1
  (far, near) = (outer.corners[2], inner.corners[2])
  expect near.point == Point { x: far.point.x - 6, y: far.point.y - 6 }
  expect near.depth == far.depth + 6
}

test "tags are stacked, each on its own line, and a long one widens its column" {
  [outer, inner] =
    layout_of("X: a\nA much longer name: a").outlines else panic("there are two groups")
  expect outer.tag.bottom() < inner.tag.top
  expect inner.tag.top + inner.tag.height / 2 == inner.corners[0].point.y
  expect inner.corners[0].point.x < inner.tag.left and inner.tag.right() < inner.corners[1].point.x
}

test "a tag goes above the part of its patch that isn't shared" {
  [x, y] = layout_of("X: both, a\nY: both\nZ: c").outlines[..2] else panic("there are two patches")
  expect x.tag.left > y.corners[1].point.x
}
