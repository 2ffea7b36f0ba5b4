import random
import ./catalog
import ./grid { Grid }
import ./inspection { Member, faults }

const group_names: List<Text> = [
  "A",
  "Basic",
  "Campus",
  "D",
  "Enterprise, with a name that has to wrap",
]

// Each bit says whether an item is in one of the groups.
type Mask = Int where 0 <= it < 32
type Masks = List<Mask> where 1 <= it.size <= 16

fn members_of(masks: [Mask]) -> List<Member> {
  List.filled_by(masks.size, index => {
    groups = group_names.filter(
      name => ((masks[index] >> (group_names.find(name) else panic("it's listed"))) & 1) == 1
    )
    Member { name: "item {index}" + " and more".repeat(index % 4), groups }
  })
}

fn content_of(members: [Member]) -> Content {
  var input = ""
  for member in members {
    input.add(": {member.name}\n")
    for group in member.groups { input.add("{group}: {member.name}\n") }
  }

  Content.of(catalog.parse(input))
}

// The rules mustn't depend on a good placement, so this takes any.
fn draw_shuffled(members: [Member], seed: Int) -> Text {
  content = content_of(members)
  var grid = Grid.in_order(content.clusters.size), rng = random.new(seed)
  rng.shuffle(edit grid.occupants)
  render(content, Layout.of(content, grid), none)
}

test "a picture keeps every rule, wherever the clusters are" (masks: Masks, seed: Int) {
  members = members_of(masks)
  expect faults(draw_shuffled(members, seed), members) == []
}

test "the inspection notices a picture that's wrong" {
  members = members_of([0b01, 0b11])
  picture = draw_shuffled(members, 0)
  expect faults(picture, members_of([0b01, 0b11, 0b01])) == ["the items aren't each shown once"]
  expect faults(picture, members_of([0b11, 0b11])).has("item 0 is inside [\"A\"]")
  expect faults(picture, members_of([0b10, 0b11])).has("A isn't within Basic")
  expect faults(picture, members_of([0b01, 0b10])).has("Basic touches A")

  doubled = faults(picture + picture.replace("class='item'", ""), members)
  expect doubled.has("A runs along A")
    and doubled.has("A covers a name")
    and doubled.has("A runs through A")
}
