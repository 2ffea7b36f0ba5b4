import bitset { BitSet }
import ./flooding
import ./grid { Grid }
import ./relations { Relations }

// Traces the cells that are marked with #.
fn borders_of(rows: [Str]) -> List<Border> {
  var grid = Grid.empty(rows[0].size, rows.size)
  for index, mark in rows.join("").bytes {
    if mark == '#' { grid.add_cluster(grid.cell(index)) }
  }

  relations = Relations.of(List.filled(grid.cluster_count, BitSet.of([0])), 1)
  trace_group(Territory.new(relations, grid), 0)
}

fn length(edge: Edge) -> Int {
  (edge.last.x - edge.first.x + edge.last.y - edge.first.y).abs() + 1
}

fn shapes(rows: [Str]) -> List<Text> {
  borders_of(rows)
    .map(border => border.edges.map(edge => "{edge.side.name} {length(edge)}").join(", "))
}

// Returns the rows of a square, which has a # for each bit of `mask` that's set.
fn square_of(mask: Int, width: Size) -> List<Text> {
  marks = List.filled_by(width * width, at => if ((mask >> at) & 1) == 1 { "#" } else { "." })
  marks.chunks(width).map(row => row.join(""))
}

test "a border goes clockwise, with one edge for each straight stretch" {
  expect shapes(["###", "###"]) == ["top 3, right 2, bottom 3, left 2"]
  expect shapes([".#", "##"]) == ["top 1, right 2, bottom 2, left 1, top 1, left 1"]
}

test "cells that touch only at a corner are separate patches" {
  expect shapes(["#.", ".#"]) == List.filled(2, "top 1, right 1, bottom 1, left 1")
}

test "every side between a member and an outsider is traced once, in any shape of 3 by 3" {
  for mask in 0..512 {
    rows = square_of(mask, 3)
    var walls = 0
    for y, row in rows {
      for x, mark in row.bytes {
        if mark != '#' { continue }
        walls += Side.all.count(side => rows.get(y + side.dy)?.get(x + side.dx) != '#')
      }
    }

    expect borders_of(rows.map(row => row[..])).sum(border => border.edges.sum(length)) == walls
  }
}

test "a border isn't an outer one exactly when it's a hole's, in any shape of 4 by 4" {
  for mask in 0..1 << 16 {
    rows = square_of(mask, 4)
    borders = borders_of(rows.map(row => row[..]))
    expect borders.count(border => border.is_outer()) == flooding.patch_count(rows)
    expect borders.count(border => not border.is_outer()) == flooding.hole_count(rows)
  }
}
