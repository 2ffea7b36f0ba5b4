// Searches for the placement of clusters that gives the clearest picture.
import random
import ./annealing { Schedule }
import ./content { Content }
import ./drafting
import ./geometry { Point, Side }
import ./grid { Grid }
import ./layout { Layout, Outline }

// The picture depends only on the content and on these.
pub data Search { seed: Int, effort: Size }

const attempts = 8

// What each fault costs, in pixels of outline.
const patch_cost = 3000
const corner_cost = 100

pub fn arrange(content: Content, search: Search) -> Layout {
  var layouts = List<Layout?>.filled(attempts, none)
  layouts.parallel_each((index, edit layout) => {
    var rng = random.stream(search.seed, index)
    layout = attempt(content, search.effort, edit rng)
  })

  layouts.filter_map(layout => layout).min_by(cost) else panic("there's at least one attempt")
}

fn attempt(content: Content, effort: Size, edit rng: random.Rng) -> Layout {
  cluster_count = content.clusters.size
  draft = drafting.draft(content.relations.memberships, effort * 500 * cluster_count, edit rng)

  // Each step lays out the whole picture, so a large diagram gets fewer.
  work_per_step = cluster_count * (content.relations.group_count() + 1)
  steps = min(effort * 15 * cluster_count, effort * 25_000 / work_per_step)
  refine(content, draft, steps, edit rng)
}

// Tries small changes, judging each by the picture that it gives, and returns the best picture.
fn refine(content: Content, take draft: Grid, steps: Int, edit rng: random.Rng) -> Layout {
  proved require draft.cluster_count == content.clusters.size

  var grid = draft, best = Layout.of(content, grid)
  var grid_cost = cost(best), best_cost = grid_cost
  schedule = Schedule { steps, hot: 250.0, cold: 15.0 }
  for step in 0..steps {
    candidate = changed(grid, edit rng)
    layout = Layout.of(content, candidate)
    new_cost = cost(layout)
    if not schedule.accepts(step, F64(new_cost - grid_cost), edit rng) { continue }

    grid = candidate
    grid_cost = new_cost
    if new_cost < best_cost {
      best = layout
      best_cost = new_cost
    }
  }

  best
}

// Mostly moves one cluster, and sometimes swaps its whole row or column with another.
fn changed(take original: Grid, edit rng: random.Rng) -> Grid {
  claim result.cluster_count == (old original).cluster_count

  var grid = original, from = grid.random_cell(edit rng)
  while grid.occupant(from) is none { from = grid.random_cell(edit rng) }
  to = grid.random_cell(edit rng)
  neighbor = from.beyond(Side.all[rng.below(4)])
  match rng.below(10) {
    0 => for x in 0..grid.columns {
      grid.swap_cells(Point { x, y: from.y }, Point { x, y: to.y })
    }
    1 => for y in 0..grid.rows {
      grid.swap_cells(Point { x: from.x, y }, Point { x: to.x, y })
    }
    2..=4 if grid.has(neighbor) => grid.swap_cells(from, neighbor)
    else => grid.swap_cells(from, to)
  }

  grid
}

// Measures how hard a picture is to read: the more patches, corners, ink and paper, the worse.
fn cost(layout: Layout) -> Int {
  (width, height) = (layout.extent.width, layout.extent.height)

  // A screen is wider than it's tall, and the picture has to shrink until both ways fit.
  paper = 2 * (width + height) + 2 * max(width, height * 3 / 2)
  paper + layout.outlines.sum(
    outline => patch_cost + corner_cost * outline.corners.size + length(outline)
  )
}

fn length(outline: Outline) -> Int {
  var total = 0, from = outline.corners[outline.corners.size - 1].point
  for corner in outline.corners {
    total += from.distance_to(corner.point)
    from = corner.point
  }

  total
}
