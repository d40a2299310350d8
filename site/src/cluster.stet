// The network of bees: who touches whom, and how hard each is to persuade. It stays the same for
// a whole game.
import ./bee { Threshold }

pub const bee_count = 43

pub type BeeId = Int where 0 <= it < bee_count

pub data Bee { threshold: Threshold, neighbors: List<BeeId> }

pub type Cluster { pub readonly bees: List<Bee> }
  claim @bees.size == bee_count
  // A link goes both ways, and never from a bee to herself.
  claim every a in 0..bee_count {
    every b in @bees[a].neighbors { b != a and @bees[b].neighbors.has(a) }
  }
  // No neighbor is listed twice, so one dancer can't count as two.
  claim every one in @bees { one.neighbors.all_distinct(id => id) }

// Makes a cluster that has no links yet.
pub fn Cluster.new(threshold: Threshold) -> Cluster {
  claim every one in result.bees { one.threshold == threshold and one.neighbors.is_empty() }

  Cluster { bees: List.filled(bee_count, Bee { threshold, neighbors: [] }) }
}

pub fn Cluster.set_threshold(edit self, id: BeeId, threshold: Threshold) {
  claim @bees[id] == Bee { ..old @bees[id], threshold }
  claim every other in 0..bee_count { other == id or @bees[other] == (old @bees)[other] }

  @bees[id].threshold = threshold
}

// Makes two bees each other's neighbors, unless they already are.
pub fn Cluster.link(edit self, a: BeeId, b: BeeId) {
  claim every from in 0..bee_count {
    every to in 0..bee_count {
      @bees[from].neighbors.has(to)
        == ((old @bees)[from].neighbors.has(to)
          or (a != b and ((from, to) == (a, b) or (from, to) == (b, a))))
    }
  }

  claim every id in 0..bee_count { @bees[id].threshold == (old @bees)[id].threshold }

  if a == b or @are_linked(a, b) { return }
  @bees[a].neighbors.push(b)
  @bees[b].neighbors.push(a)
}

pub fn Cluster.are_linked(self, a: BeeId, b: BeeId) -> Bool { @bees[a].neighbors.has(b) }

// Lists each link once.
pub fn Cluster.links(self) -> List<(BeeId, BeeId)> {
  var links = List<(BeeId, BeeId)>()
  for a in 0..bee_count {
    for b in @bees[a].neighbors {
      if a < b { links.push((a, b)) }
    }
  }

  links
}
