// All that's known about a diagram before anything is placed.
import ./catalog { Catalog }
import ./clusters { Cluster }
import ./lettering { Block, Caption }
import ./relations { Relations }

pub type Content {
  pub readonly clusters: List<Cluster>,
  pub readonly blocks: List<Block>,  // one for each cluster
  pub readonly tags: List<Caption>,  // each group's name
  pub readonly relations: Relations,
}
  claim @blocks.size == @clusters.size == @relations.memberships.size

pub fn Content.of(catalog: Catalog) -> Content {
  // Every item is in exactly one cluster, and has one card in that cluster's block.
  claim is_permutation(result.clusters.flat_map(cluster => cluster.items), catalog.items)
  claim every index, cluster in result.clusters {
    result.blocks[index].cards.size == cluster.items.size
      and every position, card in result.blocks[index].cards {
        card.caption == lettering.caption(cluster.items[position].name, :item)
      }
  }

  // The memberships that the regions are true to are those of the items.
  claim every index, cluster in result.clusters {
    every item in cluster.items {
      every group: Size {
        result.relations.memberships[index].has(group) == item.groups.has(group)
      }
    }
  }

  // Each group has a tag with its own name.
  claim result.relations.group_count() == catalog.groups.size == result.tags.size
  claim every group, tag in result.tags { tag == lettering.caption(catalog.groups[group], :group) }

  gathered = clusters.gather(catalog.items)
  blocks = gathered.map(cluster => lettering.block(cluster.items.map(item => item.name)))
  tags = catalog.groups.map(name => lettering.caption(name, :group))
  relations = Relations.of(gathered.map(cluster => cluster.groups), catalog.groups.size)
  Content { clusters: gathered, blocks, tags, relations }
}
