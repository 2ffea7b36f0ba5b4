// Reads a finished SVG as a viewer would, and checks the rules in NOTES.md against its shapes.
// It uses nothing of the program's, so that they can't share a mistake.
import math { pi }
import vectors { vec2 }

type Spot = vectors.Vec2<F64>

// An item, and the names of the groups that it should be in.
pub data Member { name: Text, groups: List<Text> }

data Label { name: Text, low: Spot, high: Spot }

// `polygon` follows the path closely, and `dots` lie along it, at most 2 pixels apart.
data Patch { tag: Label, polygon: List<Spot>, dots: List<Spot> }

// Returns a sentence for each rule that the picture breaks.
pub fn faults(svg: Str, members: [Member]) -> List<Text> {
  items = elements(svg, "item").map(read_label)
  patches = elements(svg, "patch").map(read_patch)
  item_faults(items, patches, members)
    + outline_faults(patches, members)
    + label_faults(svg, items, patches)
}

// Returns the name on each patch.
pub fn patch_names(svg: Str) -> List<Text> {
  elements(svg, "patch").map(line => read_label(line).name)
}

fn item_faults(items: [Label], patches: [Patch], members: [Member]) -> List<Text> {
  if items.map(item => item.name).sorted() != members.map(member => member.name).sorted() {
    return ["the items aren't each shown once"]
  }

  var found = List<Text>()
  for member in members {
    item = items.first_where(label => label.name == member.name) else panic("it was just counted")
    around = patches.filter(patch => patch.depth(item.center()) > 0.0).map(patch => patch.tag.name)
    if around.sorted() != member.groups.sorted() { found.push("{member.name} is inside {around}") }
  }

  found
}

fn outline_faults(patches: [Patch], members: [Member]) -> List<Text> {
  var found = List<Text>()
  for index, patch in patches {
    name = patch.tag.name
    own = members.filter(member => member.groups.has(name))
    if patch.depth(patch.tag.center()).abs() > 0.5 { found.push("{name} isn't on its outline") }

    for other_index, other in patches {
      if other_index == index { continue }
      other_name = other.tag.name
      depths = patch.dots.map(dot => other.depth(dot))
      shares = other_name != name and own.any(member => member.groups.has(other_name))
      if not shares and depths.any(depth => depth > -3.0) {
        found.push("{name} touches {other_name}")
      }

      // Lines that cross are close for a few dots. Any more, and one hides the other.
      if depths.split_where(depth => depth.abs() >= 2.5).any(close => close.size > 6) {
        found.push("{name} runs along {other_name}")
      }

      // Of two groups with the same items, either may be the inner one.
      is_contained = other_name != name and own.all(member => member.groups.has(other_name))
      is_twin = members.count(member => member.groups.has(other_name)) == own.size
      if is_contained
          and not is_within(patch, other_name, patches)
          and not (is_twin and is_within(other, name, patches)) {
        found.push("{name} isn't within {other_name}")
      }
    }
  }

  found
}

fn is_within(patch: Patch, group: Str, patches: [Patch]) -> Bool {
  patches.any(outer => outer.tag.name == group and patch.dots.all(dot => outer.depth(dot) >= 3.0))
}

fn label_faults(svg: Str, items: [Label], patches: [Patch]) -> List<Text> {
  view = attribute(svg, "viewBox").words().map(number)
  page = Label {
    name: "",
    low: vec2(view[0], view[1]),
    high: vec2(view[0] + view[2], view[1] + view[3]),
  }

  labels = patches.map(patch => patch.tag) + items

  var found = List<Text>()
  if patches.any(patch => not patch.dots.all(dot => page.covers(dot))) {
    found.push("a line is off the page")
  }

  for index, label in labels {
    if not (page.covers(label.low) and page.covers(label.high)) {
      found.push("{label.name} is off the page")
    }

    if labels[..index].any(other => other.overlaps(label)) {
      found.push("{label.name} covers a name")
    }

    for owner, patch in patches {
      if owner != index and patch.dots.any(dot => label.covers(dot)) {
        found.push("{patch.tag.name} runs through {label.name}")
      }
    }
  }

  found
}

fn Label.center(self) -> Spot { (@low + @high).scale(0.5) }

// Counts a spot that's within a line's width of the label.
fn Label.covers(self, spot: Spot) -> Bool {
  @low.x - 2.0 <= spot.x <= @high.x + 2.0 and @low.y - 2.0 <= spot.y <= @high.y + 2.0
}

fn Label.overlaps(self, other: Label) -> Bool {
  @low.x <= other.high.x
    and other.low.x <= @high.x
    and @low.y <= other.high.y
    and other.low.y <= @high.y
}

// Returns the distance to the outline, which is negative outside it.
fn Patch.depth(self, spot: Spot) -> F64 {
  var nearest = F64.infinity(), is_inside = false
  for index, a in @polygon {
    b = @polygon[(index + 1) % @polygon.size]
    along = ((spot - a).dot(b - a) / (b - a).length_squared()).clamp(0.0, 1.0)
    nearest = min(nearest, (spot - a - (b - a).scale(along)).length_squared())
    if (a.y > spot.y) != (b.y > spot.y)
        and spot.x < a.x + (spot.y - a.y) / (b.y - a.y) * (b.x - a.x) {
      is_inside = not is_inside
    }
  }

  if is_inside { nearest.sqrt() } else { -nearest.sqrt() }
}

// The SVG has each item and each patch on a line of its own.
fn elements(svg: Str, class: Str) -> List<Str> {
  svg.lines().filter(line => line.starts_with("<g class='{class}'"))
}

fn after(text: Str, marker: Str) -> Str {
  from text

  text.cut_text(marker).1 else panic("the SVG has no {marker}")
}

fn attribute(element: Str, name: Str) -> Str {
  from element

  after(element, " {name}='").cut('\'').0
}

fn number(text: Str) -> F64 { text.to_float() else panic("{text} isn't a number") }

fn read_label(line: Str) -> Label {
  rect = after(line, "<rect")
  low = vec2(number(attribute(rect, "x")), number(attribute(rect, "y")))
  size = vec2(number(attribute(rect, "width")), number(attribute(rect, "height")))
  name = after(line, "<text").split('>').map(part => part.cut('<').0)[1..].join("")
  Label { name, low, high: low + size }
}

fn read_patch(line: Str) -> Patch {
  var polygon = List<Spot>()
  for corner in attribute(line, "d").words().list().chunks(11) {
    if corner == ["Z"] { break }
    ["M" | "L", x0, y0, "A", radius, _, "0", "0", sweep, x1, y1] =
      corner else panic("a new kind of path")
    (from, to) = (vec2(number(x0), number(y0)), vec2(number(x1), number(y1)))
    expect (to.x - from.x).abs() == number(radius) and (to.y - from.y).abs() == number(radius)
    is_falling = (to.x - from.x) * (to.y - from.y) > 0.0
    center = if is_falling == (sweep == "1") { vec2(from.x, to.y) } else { vec2(to.x, from.y) }
    for step in 0..=3 {
      angle = F64(step) * pi / 6.0
      spot = center + (from - center).scale(angle.cos()) + (to - center).scale(angle.sin())
      if not polygon.any(seen => (seen - spot).length() < 0.01) { polygon.push(spot) }
    }
  }

  var dots = List<Spot>()
  for index, a in polygon {
    line_to_next = polygon[(index + 1) % polygon.size] - a
    count = (line_to_next.length() / 2.0).ceil().to_int() else panic("a line has a length")
    for step in 0..count { dots.push(a + line_to_next.scale(F64(step) / F64(count))) }
  }

  Patch { tag: read_label(line), polygon, dots }
}
