// Reads a finished SVG back into shapes. It uses nothing of the program's, so that they can't share
// a mistake. It panics at any element or attribute that it doesn't know, since that might move or
// hide something.
import math { pi }
import vectors { vec2 }
import ./arial

pub type Spot = vectors.Vec2<F64>

pub data Area { low: Spot, high: Spot }

// A text element. Each of its lines is centered on its anchor's x, and stands on its y.
pub data Writing { is_right_to_left: Bool, font_size: F64, lines: List<Line> }

pub data Line { text: Text, anchor: Spot }

// `lines` has the area that each line's letters cover.
pub data Words { text: Text, color: Text, font_size: F64, lines: List<Area> }

// A name on an item's card or a group's tag.
pub data Label { name: Text, words: Words, box: Area, fill: Text }

pub data Stroke { color: Text, width: F64, dashes: Text }

// `polygon` follows the path closely, and `dots` lie along it, at most 2 pixels apart.
pub data Patch { tag: Label, stroke: Stroke, polygon: List<Spot>, dots: List<Spot> }

// A tint `is_late` if it's painted after some outline or card, and so may cover it.
pub data Tint { polygon: List<Spot>, color: Text, opacity: F64, is_late: Bool }

pub data Picture {
  page: Area,
  background: Text,
  title: Words? = none,
  tints: List<Tint> = [],
  patches: List<Patch> = [],
  items: List<Label> = [],
}

// Each * stands for a value, or at the end for the rest of the line.
const opening = "<svg xmlns='http://www.w3.org/2000/svg' width='*' height='*' viewBox='* * * *' font-family='Arial, Helvetica, Liberation Sans, sans-serif' text-anchor='middle' fill='*'>"
const paper = "<rect x='*' y='*' width='*' height='*' fill='*'/>"
const title = "<g class='title' font-weight='bold'><text *"
const tint = "<path class='tint' d='*' fill='*' fill-opacity='*'/>"
const patch = "<g class='patch' fill='*' font-weight='bold'><path d='*' fill='none' stroke='*' stroke-width='*' stroke-dasharray='*'/><rect *"
const tag = "x='*' y='*' width='*' height='*' rx='10' fill='*'/><text *"

const item =
  "<g class='item'><rect x='*' y='*' width='*' height='*' rx='5' fill='*' stroke='#c9ced8'/><text *"

const words = "font-size='*'>*"
const line_of_words = "<tspan x='*' y='*'>*</tspan>"

pub fn Picture.of(svg: Str) -> Picture {
  lines = svg.lines()
  (root, sheet) = (values(lines[0], opening), values(lines[1], paper))
  ink = root[6]
  var picture = Picture { page: area(root[2..6]), background: sheet[4] }
  expect root[..2] == root[4..6] and area(sheet) == picture.page
  expect lines.last() == "</svg>"

  for line in lines[2..lines.size - 1] {
    if try_values(line, patch) is some(found) {
      picture.patches.push(read_patch(found))
    } else if try_values(line, item) is some(found) {
      picture.items.push(read_label(found, ink, is_bold: false))
    } else if try_values(line, title) is some(found) {
      expect picture.title is none
      picture.title = read_words(found[0], ink, is_bold: true)
    } else {
      is_late = not (picture.patches.is_empty() and picture.items.is_empty())
      picture.tints.push(read_tint(values(line, tint), is_late))
    }
  }

  picture
}

// Reads the title and every name without measuring them, so they may be in any script.
pub fn writings(svg: Str) -> List<Writing> {
  svg.lines().filter_map(line => read_writing(try line.cut_text("<text ").1))
}

pub fn Writing.text(self) -> Text { @lines.map(line => line.text).join(" ") }

pub fn Area.center(self) -> Spot { (@low + @high).scale(0.5) }

// Counts a spot that's within a line's width of the area.
pub fn Area.covers(self, spot: Spot) -> Bool {
  @low.x - 2.0 <= spot.x <= @high.x + 2.0 and @low.y - 2.0 <= spot.y <= @high.y + 2.0
}

pub fn Area.holds(self, other: Area) -> Bool {
  @low.x <= other.low.x
    and other.high.x <= @high.x
    and @low.y <= other.low.y
    and other.high.y <= @high.y
}

pub fn Area.overlaps(self, other: Area) -> Bool {
  @low.x <= other.high.x
    and other.low.x <= @high.x
    and @low.y <= other.high.y
    and other.low.y <= @high.y
}

// Returns the distance to the outline, which is negative outside it.
pub fn Patch.depth(self, spot: Spot) -> F64 {
  var nearest = F64.infinity(), is_inside = false
  for index, a in @polygon {
    b = @polygon[(index + 1) % @polygon.size]
    along = ((spot - a).dot(b - a) / (b - a).length_squared()).clamp(0.0, 1.0)
    nearest = min(nearest, (spot - a - (b - a).scale(along)).length_squared())
    if (a.y > spot.y) != (b.y > spot.y)
        and spot.x < a.x + (spot.y - a.y) / (b.y - a.y) * (b.x - a.x) {
      is_inside = not is_inside
    }
  }

  if is_inside { nearest.sqrt() } else { -nearest.sqrt() }
}

// Returns what each * of the pattern stands for, or none if the text doesn't fit it.
fn try_values(text: Str, pattern: Str) -> List<Text>? {
  pieces = pattern.split('*').list()
  var found = List<Text>(), rest = try text.strip_prefix(pieces[0])
  for piece in pieces[1..] {
    if piece.is_empty() { return found + [rest] }
    (value, after) = rest.cut_text(piece)
    if value.has('\'') or value.has('<') { return none }
    found.push(value)
    rest = try after
  }

  if rest.is_empty() { found } else { none }
}

fn values(text: Str, pattern: Str) -> List<Text> {
  try_values(text, pattern) else panic("{text} isn't like {pattern}")
}

fn number(text: Str) -> F64 { text.to_float() else panic("{text} isn't a number") }

// The first four values are x, y, width and height.
fn area(found: [Text]) -> Area {
  low = vec2(number(found[0]), number(found[1]))
  Area { low, high: low + vec2(number(found[2]), number(found[3])) }
}

fn read_label(found: [Text], color: Str, is_bold: Bool) -> Label {
  written = read_words(found[5], color, is_bold)
  Label { name: written.text, words: written, box: area(found), fill: found[4] }
}

fn read_words(source: Str, color: Str, is_bold: Bool) -> Words {
  writing = read_writing(source)
  font_size = writing.font_size
  lines = writing.lines.map(line => {
    half_width = arial.width(line.text, font_size, is_bold) / 2.0
    Area {
      low: line.anchor - vec2(half_width, arial.ascent * font_size),
      high: line.anchor + vec2(half_width, arial.descent * font_size),
    }
  })

  Words { text: writing.text(), color, font_size, lines }
}

fn read_writing(source: Str) -> Writing {
  after_direction = source.strip_prefix("direction='rtl' ")
  element = values((after_direction else source).trim_suffix("</text></g>"), words)
  lines = element[1].split_text("<tspan font-size='0'> </tspan>").map(span => {
    found = values(span, line_of_words)
    Line { text: unescaped(found[2]), anchor: vec2(number(found[0]), number(found[1])) }
  })

  Writing { is_right_to_left: after_direction is not none, font_size: number(element[0]), lines }
}

const entities = [("&lt;", "<"), ("&gt;", ">"), ("&quot;", "\""), ("&#39;", "'"), ("&amp;", "&")]

fn unescaped(source: Str) -> Text {
  expect source.count("&") == entities.sum(((entity, _)) => source.count(entity))
  var text = copy source
  for (entity, letter) in entities { text = text.replace(entity, letter) }
  text
}

fn read_patch(found: [Text]) -> Patch {
  polygon = read_path(found[1])
  var dots = List<Spot>()
  for index, a in polygon {
    line_to_next = polygon[(index + 1) % polygon.size] - a
    count = (line_to_next.length() / 2.0).ceil().to_int() else panic("a line has a length")
    for step in 0..count { dots.push(a + line_to_next.scale(F64(step) / F64(count))) }
  }

  stroke = Stroke { color: found[2], width: number(found[3]), dashes: found[4] }
  Patch { tag: read_label(values(found[5], tag), found[0], is_bold: true), stroke, polygon, dots }
}

fn read_tint(found: [Text], is_late: Bool) -> Tint {
  Tint { polygon: read_path(found[0]), color: found[1], opacity: number(found[2]), is_late }
}

// A path is one closed loop of quarter circles, with straight lines between them.
fn read_path(commands: Str) -> List<Spot> {
  var polygon = List<Spot>()
  open_path = commands.strip_suffix(" Z") else panic("a path isn't closed")
  for corner in open_path.words().list().chunks(11) {
    [command, x0, y0, "A", radius, other_radius, "0", "0", sweep, x1, y1] =
      corner else panic("a new kind of path")
    expect command == (if polygon.is_empty() { "M" } else { "L" }) and other_radius == radius
    (from, to) = (vec2(number(x0), number(y0)), vec2(number(x1), number(y1)))
    expect (to.x - from.x).abs() == number(radius) and (to.y - from.y).abs() == number(radius)
    is_falling = (to.x - from.x) * (to.y - from.y) > 0.0
    center = if is_falling == (sweep == "1") { vec2(from.x, to.y) } else { vec2(to.x, from.y) }
    for step in 0..=3 {
      angle = F64(step) * pi / 6.0
      spot = center + (from - center).scale(angle.cos()) + (to - center).scale(angle.sin())
      if not polygon.any(seen => (seen - spot).length() < 0.01) { polygon.push(spot) }
    }
  }

  polygon
}

test "an attribute that might move or hide something isn't skipped" {
  plain = "<rect x='1' y='2' width='3' height='4' fill='#fff'/>"
  expect try_values(plain, paper) == some(["1", "2", "3", "4", "#fff"])
  expect try_values(plain.replace(" fill", " transform='scale(9)' fill"), paper) is none
  expect try_values(plain + plain, paper) is none
}
