import random
import unicode
import ./inspection { Member, faults, membership_faults, patch_names }
import ./list
import ./picture { Picture, writings }
import ./placement { Search }
import ./samples { characters_with, quoted, shuffled_grid }

const group_names: List<Text> = [
  "A",
  "Basic",
  "Campus",
  "D",
  "Enterprise, with a name that has to wrap",
]

// Each bit says whether an item is in one of the groups.
type Mask = Int where 0 <= it < 32
type Masks = List<Mask> where 1 <= it.size <= 16

fn members_of(masks: [Mask]) -> List<Member> {
  List.filled_by(masks.size, index => {
    groups = group_names.filter(
      name => ((masks[index] >> (group_names.find(name) else panic("it's listed"))) & 1) == 1
    )
    Member { name: "item {index}" + " and more".repeat(index % 4), groups }
  })
}

fn content_of(members: [Member]) -> Content {
  var input = ""
  for member in members {
    input.add(": {quoted(member.name)}\n")
    for group in member.groups { input.add("{quoted(group)}: {quoted(member.name)}\n") }
  }

  Content.of(list.parse(input))
}

// The rules mustn't depend on a good placement, so this takes any.
fn draw_shuffled(members: [Member], seed: Int, title: Str? = none) -> Text {
  content = content_of(members)
  var rng = random.new(seed)
  render(content, Layout.of(content, shuffled_grid(content.clusters.size, edit rng)), title)
}

test "a picture keeps every rule, wherever the clusters are" (masks: Masks, seed: Int) {
  members = members_of(masks)
  expect faults(draw_shuffled(members, seed), members) == []
}

type GroupCount = Int where 1 <= it <= 14
type ItemCount = Int where 1 <= it <= 30

// An item is in about `spread` groups. Some groups only take items from an earlier one, and so
// nest.
fn random_members(group_count: Int, item_count: Int, spread: F64, seed: Int) -> List<Member> {
  var rng = random.new(seed)
  var members = List.filled_by(item_count, index => Member { name: "{index}", groups: [] })
  for group in 0..group_count {
    parent = if group > 0 and rng.chance(0.3) { some("G{rng.below(group)}") } else { none }
    for edit member in members {
      is_in = if parent is some(name) {
        member.groups.has(name) and rng.chance(0.6)
      } else {
        rng.chance(min(spread / F64(group_count), 0.8))
      }

      if is_in { member.groups.push("G{group}") }
    }
  }

  members
}

fn draw_arranged(members: [Member], seed: Int) -> Text {
  content = content_of(members)
  render(content, placement.arrange(content, Search { seed, effort: 1 }), "A title")
}

test "a tangle of many groups keeps every rule" (groups: GroupCount, items: ItemCount, seed: Int) {
  set_time_limit(120s)
  members = random_members(groups, items, 1.0 + F64(seed.floor_mod(3)), seed)
  expect faults(draw_shuffled(members, seed), members) == []
}

test "each of 500 items is inside exactly its own outlines" {
  set_time_limit(120s)
  (groups, spread) = each((9, 6.0), (30, 2.0))
  members = random_members(groups, 500, spread, 1)
  expect membership_faults(draw_shuffled(members, 1), members) == []
}

test "two corners that cross don't merge into one line" {
  members = random_members(10, 24, 1.0, 3)
  expect faults(draw_shuffled(members, 3), members) == []
}

test "the placement that the search finds keeps every rule" {
  seed = each(0..8)
  members = random_members(2 + seed, 4 * seed + 1, 2.0, seed)
  expect faults(draw_arranged(members, seed), members) == []
}

// Three houses can't each be connected to three utilities without a crossing.
test "a group that can't be joined up has its name on each patch" {
  (houses, utilities) = (["1", "2", "3"], ["gas", "power", "water"])
  members = houses.map(house => Member {
    name: house,
    groups: utilities.map(utility => "{utility} {house}"),
  })
    + utilities.map(utility => Member {
      name: utility,
      groups: houses.map(house => "{utility} {house}"),
    })

  picture = draw_arranged(members, 1)
  expect faults(picture, members) == []
  expect patch_names(picture).size == 10 and Set.of(patch_names(picture)).size == 9
}

test "items in no group at all are still drawn" {
  members = members_of([0, 0])
  picture = draw_arranged(members, 1)
  expect faults(picture, members) == [] and patch_names(picture) == []
}

test "a long run of any letter or mark fits its card, its tag and the page" {
  for letter in 0x21..0x7f {
    name = "{Char(u8(letter))}".repeat(200)
    members = [Member { name, groups: [name] }]
    expect faults(draw_shuffled(members, 0, name.repeat(2)), members) == []
  }
}

test "a name of many lines is shown whole and fits, whichever line is the widest" {
  words_before = each(0, 25, 50)
  name = "word ".repeat(words_before) + "W".repeat(30) + " word".repeat(50 - words_before)
  members = [Member { name, groups: [name] }]
  expect faults(draw_shuffled(members, 0), members) == []
}

test "a title is shown whole, above the picture, however wide or tall it is" {
  title = each("Plans", "<R&D>", "W".repeat(80), "A title that goes on ".repeat(12) + "and on")
  members = members_of(if each(false, true) { [0] } else { [0b10011, 0b00110, 0b01100] })
  picture = draw_shuffled(members, 0, title)
  expect faults(picture, members) == [] and Picture.of(picture).title?.text == title
}

// `is_right_to_left` is none for a word that has no letter.
table Word       | text: Str          | is_right_to_left: Bool? {
  hebrew         | "תמיכה"            | true
  arabic         | "تصدير"            | true
  bracketed      | "(2א)"             | true
  tatweel        | "\u{640}"          | true
  latin          | "Spreadsheets"     | false
  chinese        | "导出"             | false
  micro          | "5\u{b5}"          | false
  digits         | "24/7!"            | none
  arabic_digits  | "\u{665}\u{61f}"   | none
  emoji          | "🚀"               | none
  letter_emoji   | "\u{2139}\u{fe0f}" | none
  unseen_letter  | "\u{3164}-"        | none
  direction_mark | "\u{200f}-"        | none
}

test "a name's first letter sets one direction for all of its lines" (
  first: Word,
  rest: List<Word>,
) {
  words = [first] + rest
  name = words.map(word => word.text).join(" ")
  expected = words.filter_map(word => word.is_right_to_left).first() == true

  // The title, the group and the item all have this name.
  drawn = writings(draw_shuffled([Member { name, groups: [name] }], 0, name))
  expect drawn.map(each => (each.text(), each.is_right_to_left)) == List.filled(3, (name, expected))
}

fn drawn_left_to_right(names: [Text]) -> List<Text> {
  drawn = writings(draw_shuffled(names.map(name => Member { name, groups: [] }), 0))
  expect drawn.size == names.size
  drawn.filter(name => not name.is_right_to_left).map(name => name.text())
}

test "every Hebrew and Arabic letter sets a name right to left" {
  letters = characters_with(each("Hebrew", "Arabic")).filter(unicode.is_letter)
  expect drawn_left_to_right(letters.map(c => "{c} Excel {Int(c)}")) == []
}

test "no digit, punctuation mark or emoji sets a name's direction" {
  signs = characters_with(each("Number", "Punctuation", "Emoji"))
  expect drawn_left_to_right(signs.map(c => "{c} {Int(c)} \u{5d0}")) == []
  expect drawn_left_to_right(signs.map(c => "{c} {Int(c)}")).size == signs.size
}

test "a right-to-left name is centered where a left-to-right one of its width would be" {
  (hebrew, cyrillic) = ("\u{5e9}", "Ж")
  name = "{cyrillic.repeat(10)} Spreadsheets {cyrillic}!"
  members = [Member { name, groups: [name] }]
  picture = draw_shuffled(members, 0, name)
  expect faults(picture, members) == []

  turned = name.replace(cyrillic, hebrew)
  expect draw_shuffled([Member { name: turned, groups: [turned] }], 0, turned)
    == picture.replace(cyrillic, hebrew).replace("<text ", "<text direction='rtl' ")
}

test "groups take twelve colors in the order of their names, then dashes, dots, and start again" {
  // Each group is larger than the one before, so they aren't drawn in the order of their names.
  names = List.filled_by(40, group => "G{group}")
  members = List.filled_by(40, index => Member { name: "{index}", groups: names[index..] })
  patches = Picture.of(draw_shuffled(members, 0)).patches
  strokes = Map.of(patches, patch => (patch.tag.name, patch.stroke))
  expect Set.of(names[..12].map(name => strokes[name].color)).size == 12
  expect strokes["G0"].color == colors[0]
  for group, name in names {
    expect strokes[name].color == strokes[names[group % 12]].color
    expect strokes[name].dashes == ["none", "9 4", "3 3", "none"][group / 12]
  }
}

test "every style can be told from the others, and its name can be read" {
  members = List.filled_by(36, index => Member { name: "{index}", groups: ["G{index}"] })
  expect faults(draw_shuffled(members, 0), members) == []
}

test "the inspection notices a picture that's wrong" {
  members = members_of([0b01, 0b11])
  picture = draw_shuffled(members, 0)
  expect faults(picture, members_of([0b01, 0b11, 0b01])) == ["the items aren't each shown once"]
  expect faults(picture, members_of([0b11, 0b11])).has("item 0 is inside [\"A\"]")
  expect faults(picture, members_of([0b10, 0b11])).has("A isn't within Basic")
  expect faults(picture, members_of([0b01, 0b10])).has("Basic touches A")

  outlines = picture.lines().filter(line => line.contains("class='patch'")).join("\n")
  doubled = faults(picture.replace("</svg>", "{outlines}\n</svg>"), members)
  expect doubled.has("A runs along A")
    and doubled.has("A covers a name")
    and doubled.has("A runs through A")
}

test "the inspection notices when the second of two groups with the same items is outside" {
  members = [Member { name: "item", groups: ["X", "Y"] }]
  picture = draw_shuffled(members, 0)
  expect faults(picture, members) == []
  expect faults(picture, [Member { name: "item", groups: ["Y", "X"] }]) == ["X isn't within Y"]
}

test "the inspection notices words that are out of place" {
  members = members_of([0b10000])
  picture = draw_shuffled(members, 0, "Plans")
  expect faults(picture, members) == []
  expect faults(picture.replace("<tspan x='", "<tspan x='3"), members)
    .has("item 0 is badly written")
  expect faults(picture.replace("font-size='13'", "font-size='5'"), members)
    .has("item 0 is badly written")
  expect faults(picture.replace("font-size='13'", "font-size='17'"), members)
    .has("{group_names[4]} is badly written")
  expect faults(picture.replace("y='-19'", "y='-50'"), members) == ["the title is badly written"]
  expect faults(picture.replace("y='-19'", "y='19'"), members)
    == ["the title runs into the picture"]
}

test "the inspection notices paint that hides or confuses" {
  members = members_of([0b01, 0b11])
  picture = draw_shuffled(members, 0)
  tints = picture.lines().filter(line => line.contains("class='tint'")).join("\n") + "\n"
  without_tints = picture.replace(tints, "")
  expect faults(without_tints, members) == ["the tints don't match the outlines"]
  expect faults(without_tints.replace("</svg>", "{tints}</svg>"), members)
    == ["a tint is painted over the picture"]
  expect faults(picture.replace("'0.08'", "'1'"), members) == ["a tint isn't light"]
  expect faults(picture.replace(colors[1], colors[0]), members) == ["Basic looks like A"]
  expect faults(picture.replace(colors[0], "#eee"), members)
    == ["A is badly written", "A is badly drawn"]
  expect faults(picture.replace("rx='10' fill='{colors[0]}'", "rx='10' fill='#000'"), members)
    == ["A isn't in its outline's color"]
  expect faults(picture.replace(">Basic<", ">A<"), members).has("A has two styles")
}
