import ./list

fn names_by_cluster(input: Str) -> List<Text> {
  gather(list.parse(input).items).map(cluster => cluster.items.map(item => item.name).join(" "))
}

test "items with identical memberships are gathered, in their order" {
  expect names_by_cluster("X: a, b, c, d\nY: d, b, e\n: f, g") == ["a c", "b d", "e", "f g"]
}

test "each item is in one cluster, and each membership has one" (memberships: List<[Bool; 3]>) {
  items = List.filled_by(memberships.size, index => {
    groups = [0, 1, 70].filter(group => memberships[index][min(group, 2)])
    Item { name: "{index}", groups: groups.map(group => Size(group)) }
  })

  clusters = gather(items)
  expect clusters.size == Set.of(memberships).size
  gathered = clusters.flat_map(cluster => cluster.items.map(item => item.name))
  expect gathered.sorted() == items.map(item => item.name).sorted()
}
