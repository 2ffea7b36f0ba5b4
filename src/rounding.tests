import ./geometry { Rect }

fn box(left: Int, top: Int, right: Int, bottom: Int, depth: Int = 5) -> Outline {
  points = [(left, top), (right, top), (right, bottom), (left, bottom)]
  corners = points.map(((x, y)) => Corner { point: Point { x, y }, depth })
  Outline { group: 0, corners, tag: Rect { left, top, width: 0, height: 0 } }
}

fn radii(outlines: [Outline]) -> List<List<Int>> {
  round(outlines).map(arcs => arcs.map(arc => arc.radius))
}

test "an inner lane has tighter corners, and a narrow end is a half circle" {
  expect radii([box(5, 5, 95, 95), box(11, 11, 89, 89, depth: 11)])
    == [[16, 16, 16, 16], [10, 10, 10, 10]]
  expect radii([box(0, 0, 100, 12)]) == [[6, 6, 6, 6]]
}

test "corners that point through each other are tightened" {
  expect radii([box(0, 0, 100, 100), box(94, 85, 200, 200)]) == [[16, 16, 6, 16], [6, 16, 16, 16]]
}
