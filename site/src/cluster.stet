// The network of bees: who touches whom, and how hard each is to persuade. It stays the same for
// a whole game.
import ./bee { Threshold }

pub const bee_count = 43

pub type BeeId = Int where 0 <= it < bee_count

pub data Bee { threshold: Threshold, neighbors: List<BeeId> }

pub type Cluster { pub readonly bees: List<Bee> }
  claim @bees.size == bee_count

// Makes a cluster that has no links yet.
pub fn Cluster.new(threshold: Threshold) -> Cluster {
  Cluster { bees: List.filled(bee_count, Bee { threshold, neighbors: [] }) }
}

pub fn Cluster.set_threshold(edit self, id: BeeId, threshold: Threshold) {
  @bees[id].threshold = threshold
}

// Makes two bees each other's neighbors, unless they already are.
pub fn Cluster.link(edit self, a: BeeId, b: BeeId) {
  if a == b or @are_linked(a, b) { return }
  @bees[a].neighbors.push(b)
  @bees[b].neighbors.push(a)
}

pub fn Cluster.are_linked(self, a: BeeId, b: BeeId) -> Bool { @bees[a].neighbors.has(b) }

// Lists each link once.
pub fn Cluster.links(self) -> List<(BeeId, BeeId)> {
  var links = List<(BeeId, BeeId)>()
  for a in 0..bee_count {
    for b in @bees[a].neighbors {
      if a < b { links.push((a, b)) }
    }
  }

  links
}
