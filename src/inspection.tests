// Checks the rules in NOTES.md against the shapes of a finished SVG.
import ./picture { Area, Label, Patch, Picture, Words }

// An item, and the groups that it should be in, in the order in which the input names them.
pub data Member { name: Text, groups: List<Text> }

// Returns a sentence for each rule that the picture breaks.
pub fn faults(svg: Str, members: [Member]) -> List<Text> {
  drawn = Picture.of(svg)
  item_faults(drawn.items, drawn.patches, members)
    + outline_faults(drawn.patches, members)
    + label_faults(drawn)
    + title_faults(drawn)
    + paint_faults(drawn)
}

// Only checks which outlines each item is inside, which is quick enough for a large picture.
pub fn membership_faults(svg: Str, members: [Member]) -> List<Text> {
  drawn = Picture.of(svg)
  item_faults(drawn.items, drawn.patches, members)
}

// Returns the name on each patch.
pub fn patch_names(svg: Str) -> List<Text> { Picture.of(svg).patches.map(patch => patch.tag.name) }

fn item_faults(items: [Label], patches: [Patch], members: [Member]) -> List<Text> {
  if items.map(item => item.name).sorted() != members.map(member => member.name).sorted() {
    return ["the items aren't each shown once"]
  }

  var found = List<Text>()
  for member in members {
    item = items.first_where(label => label.name == member.name) else panic("it was just counted")
    around =
      patches.filter(patch => patch.depth(item.box.center()) > 0.0).map(patch => patch.tag.name)
    if around.sorted() != member.groups.sorted() { found.push("{member.name} is inside {around}") }
  }

  found
}

fn outline_faults(patches: [Patch], members: [Member]) -> List<Text> {
  var found = List<Text>()
  for index, patch in patches {
    name = patch.tag.name
    own = members.filter(member => member.groups.has(name))
    if patch.depth(patch.tag.box.center()).abs() > 0.5 { found.push("{name} isn't on its outline") }

    for other_index, other in patches {
      if other_index == index { continue }
      other_name = other.tag.name
      depths = patch.dots.map(dot => other.depth(dot))
      shares = other_name != name and own.any(member => member.groups.has(other_name))
      if not shares and depths.any(depth => depth > -3.0) {
        found.push("{name} touches {other_name}")
      }

      // Lines that cross are close for a few dots. Any more, and one hides the other.
      if depths.split_where(depth => depth.abs() >= 2.5).any(close => close.size > 6) {
        found.push("{name} runs along {other_name}")
      }

      // Of two groups with the same items, the one that's named first is the outer one.
      is_contained = other_name != name and own.all(member => member.groups.has(other_name))
      is_outer_twin = members.count(member => member.groups.has(other_name)) == own.size
        and own[0].groups.first_where(group => group == name or group == other_name) == name
      if is_contained and not is_outer_twin and not is_within(patch, other_name, patches) {
        found.push("{name} isn't within {other_name}")
      }
    }
  }

  found
}

fn is_within(patch: Patch, group: Str, patches: [Patch]) -> Bool {
  patches.any(outer => outer.tag.name == group and patch.dots.all(dot => outer.depth(dot) >= 3.0))
}

fn label_faults(drawn: Picture) -> List<Text> {
  Picture { page, patches, items, .. } = drawn
  labels = patches.map(patch => patch.tag) + items

  var found = List<Text>()
  if patches.any(patch => not patch.dots.all(dot => page.covers(dot))) {
    found.push("a line is off the page")
  }

  for index, label in labels {
    if not page.holds(label.box) { found.push("{label.name} is off the page") }

    if not is_legible(label.words, label.box, label.fill) {
      found.push("{label.name} is badly written")
    }

    if labels[..index].any(other => other.box.overlaps(label.box)) {
      found.push("{label.name} covers a name")
    }

    for owner, patch in patches {
      if owner != index and patch.dots.any(dot => label.box.covers(dot)) {
        found.push("{patch.tag.name} runs through {label.name}")
      }
    }
  }

  found
}

fn title_faults(drawn: Picture) -> List<Text> {
  title = drawn.title else return []
  if not is_legible(title, drawn.page, drawn.background) { return ["the title is badly written"] }

  bottom = title.lines[title.lines.size - 1].high.y
  is_above_all = drawn.items.all(item => bottom < item.box.low.y)
    and drawn.patches.all(
      patch => bottom < patch.tag.box.low.y and patch.dots.all(dot => bottom < dot.y)
    )
  if is_above_all { [] } else { ["the title runs into the picture"] }
}

// The letters have to stand out, and be inside the frame, with each line below the one before.
fn is_legible(words: Words, frame: Area, background: Str) -> Bool {
  lines = words.lines
  for index in 1..lines.size {
    if lines[index].low.y < lines[index - 1].high.y { return false }
  }

  words.font_size >= 12.0
    and contrast(words.color, background) >= 4.5
    and lines.all(line => frame.holds(line))
}

fn paint_faults(drawn: Picture) -> List<Text> {
  Picture { background, tints, patches, .. } = drawn
  var found = List<Text>()
  if tints.any(tint => tint.is_late) { found.push("a tint is painted over the picture") }
  if tints.any(tint => not (0.0 < tint.opacity <= 0.15)) { found.push("a tint isn't light") }
  if tints.map(tint => (tint.polygon, tint.color))
      != patches.map(patch => (patch.polygon, patch.stroke.color)) {
    found.push("the tints don't match the outlines")
  }

  // There are only 36 styles.
  has_enough_styles = Set.of(patches.map(patch => patch.tag.name)).size <= 36
  for index, patch in patches {
    (name, stroke) = (patch.tag.name, patch.stroke)

    // The other checks take a line to be 2 pixels wide.
    if stroke.width != 2.0 or contrast(stroke.color, background) < 3.0 {
      found.push("{name} is badly drawn")
    }

    if patch.tag.fill != stroke.color { found.push("{name} isn't in its outline's color") }
    for other in patches[..index] {
      if other.tag.name == name {
        if other.stroke != stroke { found.push("{name} has two styles") }
      } else if other.stroke == stroke and has_enough_styles {
        found.push("{name} looks like {other.tag.name}")
      }
    }
  }

  found
}

// This is WCAG's ratio, which should be at least 4.5 for text and 3 for lines.
fn contrast(a: Str, b: Str) -> F64 {
  (x, y) = (luminance(a), luminance(b))
  (max(x, y) + 0.05) / (min(x, y) + 0.05)
}

// The color is written as #rgb or #rrggbb.
fn luminance(color: Str) -> F64 {
  expect color.starts_with("#") and color.size is 4 | 7
  digits = color.size / 3
  var total = 0.0
  for channel, weight in [0.2126, 0.7152, 0.0722] {
    hex = color[1 + channel * digits..][..digits].repeat(2 / digits)
    level = F64(hex.parse_digits(16) else panic("{color} isn't a color")) / 255.0
    total += weight
      * (if level <= 0.04045 { level / 12.92 } else { ((level + 0.055) / 1.055).pow(2.4) })
  }

  total
}
