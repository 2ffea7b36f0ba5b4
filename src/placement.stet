// Searches for the placement of clusters that gives the clearest picture.
import random
import ./content { Content }
import ./drafting
import ./grid { Grid }
import ./layout { Layout, Outline }

// The picture depends only on the content and on these.
pub data Search { seed: Int, effort: Size }

const attempts = 8

// What each fault costs, in pixels of outline.
const patch_cost = 3000
const corner_cost = 60

pub fn arrange(content: Content, search: Search) -> Layout {
  var layouts = List<Layout?>.filled(attempts, none)
  layouts.parallel_each((index, edit layout) => {
    var rng = random.stream(search.seed, index)
    layout = Layout.of(content, attempt(content, search.effort, edit rng))
  })

  layouts.filter_map(layout => layout).min_by(cost) else panic("there's at least one attempt")
}

fn attempt(content: Content, effort: Size, edit rng: random.Rng) -> Grid {
  drafting.draft(content.relations.memberships, 500 * effort * content.clusters.size, edit rng)
}

// Measures how hard a picture is to read: the more patches, corners, ink and paper, the worse.
fn cost(layout: Layout) -> Int {
  (width, height) = (layout.extent.width, layout.extent.height)

  // A screen is wider than it's tall, and the picture has to shrink until both ways fit.
  paper = 2 * (width + height) + 2 * max(width, height * 3 / 2)
  paper + layout.outlines.sum(
    outline => patch_cost + corner_cost * outline.corners.size + length(outline)
  )
}

fn length(outline: Outline) -> Int {
  var total = 0, from = outline.corners[outline.corners.size - 1].point
  for corner in outline.corners {
    total += (corner.point.x - from.x).abs() + (corner.point.y - from.y).abs()
    from = corner.point
  }

  total
}
