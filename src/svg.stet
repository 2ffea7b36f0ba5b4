// Writes a layout as an SVG file.
import markup
import ./content { Content }
import ./geometry { Point, Rect }
import ./layout { Layout }
import ./lettering { Caption, Card, Style }

const margin = 20
const title_gap = 12

pub fn render(content: Content, layout: Layout, title: Str?) -> Text {
  var heading: Html = "", width = layout.extent.width, top = 0
  if title is some(words) {
    caption = lettering.caption(words, :title)
    width = max(width, caption.extent.width)
    top = caption.extent.height + title_gap
    rect = Rect { left: 0, top: -top, width: layout.extent.width, height: caption.extent.height }
    heading = "<g class='title' font-weight='bold'>{text(caption, rect, :title)}</g>\n"
  }

  var cards = List<Html>()
  for cluster, block in content.blocks {
    for card in block.cards { cards.push(item(card, layout.blocks[cluster])) }
  }

  // The layout keeps its own coordinates, and the view is moved to take in the title and margins.
  page = Rect {
    left: -margin - (width - layout.extent.width) / 2,
    top: -margin - top,
    width: width + 2 * margin,
    height: top + layout.extent.height + 2 * margin,
  }

  document: Html = """
    <svg xmlns='http://www.w3.org/2000/svg' width='{page.width}' height='{page.height}' viewBox='{page.left} {page.top} {page.width} {page.height}' font-family='Arial, Helvetica, Liberation Sans, sans-serif' text-anchor='middle' fill='#1f2430'>
    <rect x='{page.left}' y='{page.top}' width='{page.width}' height='{page.height}' fill='#fff'/>
    {heading}{cards}</svg>

    """
  document.xml()
}

fn item(card: Card, block_corner: Point) -> Html {
  rect = card.rect.moved(block_corner)
  shape: Html = "<rect x='{rect.left}' y='{rect.top}' width='{rect.width}' height='{rect.height}' rx='5' fill='#fff' stroke='#c9ced8'/>"
  "<g class='item'>{shape}{text(card.caption, rect, :item)}</g>\n"
}

// Centers a caption in `rect`. There's a space between its lines, so that a search finds it whole.
fn text(caption: Caption, rect: Rect, style: Style) -> Html {
  x = rect.left + rect.width / 2
  text_top = rect.top + (rect.height - caption.lines.size * style.line_height) / 2
  first_baseline = text_top + style.line_height * 3 / 4
  var lines = List<Html>()
  for index, line in caption.lines {
    if index > 0 { lines.push(" ") }
    lines.push("<tspan x='{x}' y='{first_baseline + index * style.line_height}'>{line}</tspan>")
  }

  "<text font-size='{style.font_size}'>{lines}</text>"
}
