// All that's known about a diagram before anything is placed.
import ./catalog { Catalog }
import ./clusters { Cluster }
import ./lettering { Block, Caption }
import ./relations { Relations }

pub data Content {
  clusters: List<Cluster>,
  blocks: List<Block>,  // one for each cluster
  tags: List<Caption>,  // each group's name
  relations: Relations,
}

pub fn Content.of(catalog: Catalog) -> Content {
  gathered = clusters.gather(catalog.items)
  blocks = gathered.map(cluster => lettering.block(cluster.items.map(item => item.name)))
  tags = catalog.groups.map(name => lettering.caption(name, :group))
  relations = Relations.of(gathered.map(cluster => cluster.groups), catalog.groups.size)
  Content { clusters: gathered, blocks, tags, relations }
}
