// Writes a layout as an SVG file.
import markup
import ./content { Content }
import ./geometry { Point, Rect }
import ./layout { Layout, Outline, stroke_width }
import ./lettering { Caption, Card, Style }
import ./rounding { Arc }

const margin = 20
const title_gap = 12

// Each is dark enough for a white name. Groups take them in turn, and later rounds are dashed.
const colors: List<Text> = [
  "#1f66c1", "#c94f0c", "#1a8547", "#a62fa8", "#c4203f", "#08808f",
  "#8f6d00", "#5b46c9", "#5c7a12", "#7d4a2d", "#c92f80", "#4a5568",
]

const dashes: List<Text> = ["none", "9 4", "3 3"]

pub fn render(content: Content, layout: Layout, title: Str?) -> Text {
  var heading: Html = "", width = layout.extent.width, top = 0
  if title is some(words) {
    caption = lettering.caption(words, :title)
    width = max(width, caption.extent.width)
    top = caption.extent.height + title_gap
    rect = Rect { left: 0, top: -top, width: layout.extent.width, height: caption.extent.height }
    heading = "<g class='title' font-weight='bold'>{text(caption, rect, :title)}</g>\n"
  }

  // All tints go below all lines, so that no line is dulled by another group's tint.
  var tints = List<Html>(), patches = List<Html>()
  for index, arcs in rounding.round(layout.outlines) {
    outline = layout.outlines[index]
    commands = path(arcs)
    tints.push(tint(outline.group, commands))
    patches.push(patch(outline, commands, content.tags[outline.group]))
  }

  var cards = List<Html>()
  for cluster, block in content.blocks {
    for card in block.cards { cards.push(item(card, layout.blocks[cluster])) }
  }

  // The layout keeps its own coordinates, and the view is moved to take in the title and margins.
  page = Rect {
    left: -margin - (width - layout.extent.width) / 2,
    top: -margin - top,
    width: width + 2 * margin,
    height: top + layout.extent.height + 2 * margin,
  }

  document: Html = """
    <svg xmlns='http://www.w3.org/2000/svg' width='{page.width}' height='{page.height}' viewBox='{page.left} {page.top} {page.width} {page.height}' font-family='Arial, Helvetica, Liberation Sans, sans-serif' text-anchor='middle' fill='#1f2430'>
    <rect x='{page.left}' y='{page.top}' width='{page.width}' height='{page.height}' fill='#fff'/>
    {heading}{tints}{patches}{cards}</svg>

    """
  document.xml()
}

fn color(group: Size) -> Str { colors[group % colors.size] }

fn tint(group: Size, commands: Str) -> Html {
  "<path class='tint' d='{commands}' fill='{color(group)}' fill-opacity='0.08'/>\n"
}

fn patch(outline: Outline, commands: Str, name: Caption) -> Html {
  Outline { group, tag, .. } = outline
  dash = dashes[group / colors.size % dashes.size]
  line: Html = "<path d='{commands}' fill='none' stroke='{color(group)}' stroke-width='{stroke_width}' stroke-dasharray='{dash}'/>"
  shape: Html = "<rect x='{tag.left}' y='{tag.top}' width='{tag.width}' height='{tag.height}' rx='10' fill='{color(group)}'/>"
  "<g class='patch' fill='#fff' font-weight='bold'>{line}{shape}{text(name, tag, :group)}</g>\n"
}

fn path(arcs: [Arc]) -> Text {
  var commands = ""
  for index, arc in arcs {
    Arc { from, to, radius, turns_right } = arc
    commands.add(if index == 0 { "M" } else { "L" })
    commands.add(
      " {from.x} {from.y} A {radius} {radius} 0 0 {if turns_right { 1 } else { 0 }} {to.x} {to.y} "
    )
  }

  commands + "Z"
}

fn item(card: Card, block_corner: Point) -> Html {
  rect = card.rect.moved(block_corner)
  shape: Html = "<rect x='{rect.left}' y='{rect.top}' width='{rect.width}' height='{rect.height}' rx='5' fill='#fff' stroke='#c9ced8'/>"
  "<g class='item'>{shape}{text(card.caption, rect, :item)}</g>\n"
}

// Centers a caption in `rect`. An unseen space joins its lines, so that a search finds it whole.
fn text(caption: Caption, rect: Rect, style: Style) -> Html {
  x = rect.left + rect.width / 2
  text_top = rect.top + (rect.height - caption.lines.size * style.line_height) / 2
  first_baseline = text_top + style.line_height * 3 / 4
  var lines = List<Html>()
  for index, line in caption.lines {
    if index > 0 { lines.push("<tspan font-size='0'> </tspan>") }
    lines.push("<tspan x='{x}' y='{first_baseline + index * style.line_height}'>{line}</tspan>")
  }

  if caption.is_right_to_left {
    "<text direction='rtl' font-size='{style.font_size}'>{lines}</text>"
  } else {
    "<text font-size='{style.font_size}'>{lines}</text>"
  }
}
