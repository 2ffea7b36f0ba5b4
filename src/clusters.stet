// Gathers the items that have identical memberships, so that they can be placed as one.
import bitset { BitSet }
import ./catalog { Item }

pub data Cluster { groups: BitSet, items: List<Item> }

// Clusters, and the items in each, keep the order of the input.
pub fn gather(items: [Item]) -> List<Cluster> {
  // No item is left out.
  claim every item in items {
    any cluster in result { cluster.items.has(item) }
  }

  // An item's cluster has exactly the item's groups.
  claim every cluster in result {
    every item in cluster.items {
      every group: Size { cluster.groups.has(group) == item.groups.has(group) }
    }
  }

  by_groups = items.group_by(item => item.groups)
  by_groups.values().map(alike => Cluster { groups: BitSet.of(alike[0].groups), items: alike })
}
