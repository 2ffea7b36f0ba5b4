// Gathers the items that have identical memberships, so that they can be placed as one.
import bitset { BitSet }
import ./catalog { Item }

pub data Cluster { groups: BitSet, items: List<Item> }

// Clusters, and the items in each, keep the order of the input.
pub fn gather(items: [Item]) -> List<Cluster> {
  // No item is left out.
  claim every item in items {
    any cluster in result { cluster.items.has(item) }
  }

  // An item's cluster has exactly the item's groups.
  claim every cluster in result {
    every item in cluster.items {
      every group: Size { cluster.groups.has(group) == item.groups.has(group) }
    }
  }

  // No item is in two clusters, or twice in one, and none is made up.
  claim is_permutation(result.flat_map(cluster => cluster.items), items)

  // Each membership has one cluster, with all of its items in the order of the input.
  claim is_by_membership(result, items)

  by_groups = items.group_by(item => item.groups)
  gathered =
    by_groups.values().map(alike => Cluster { groups: BitSet.of(alike[0].groups), items: alike })
  prove is_by_membership(gathered, items)
  prove every item in gathered.flat_map(cluster => cluster.items) + items {
    gathered.flat_map(cluster => cluster.items).count_of(item) == items.count_of(item)
  } by {
    copies_are_kept(gathered, items, item)
  }

  gathered
}

pub spec fn is_by_membership(clusters: [Cluster], items: [Item]) -> Bool {
  (every cluster in clusters {
    cluster.items.size > 0
      and cluster.items == items.filter(item => item.groups == cluster.items[0].groups)
  })
    and every later in 0..clusters.size {
      every earlier in 0..later {
        clusters[earlier].items[0].groups != clusters[later].items[0].groups
      }
    }
}

// The one cluster that has an item's membership has every copy of it, and the others have none.
proof fn copies_are_kept(clusters: [Cluster], items: [Item], item: Item) {
  require is_by_membership(clusters, items)
  claim clusters.flat_map(cluster => cluster.items).count_of(item)
    == if (any cluster in clusters { cluster.items[0].groups == item.groups }) {
      items.count_of(item)
    } else {
      0
    }

  if clusters.last() is some(last) { copies_are_kept(clusters[..clusters.size - 1], items, item) }
}
