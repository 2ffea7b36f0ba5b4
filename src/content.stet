// All that's known about a diagram before anything is placed.
import ./catalog { Catalog }
import ./clusters { Cluster }
import ./lettering { Block }

pub data Content {
  clusters: List<Cluster>,
  blocks: List<Block>,  // one for each cluster
}

pub fn Content.of(catalog: Catalog) -> Content {
  gathered = clusters.gather(catalog.items)
  blocks = gathered.map(cluster => lettering.block(cluster.items.map(item => item.name)))
  Content { clusters: gathered, blocks }
}
