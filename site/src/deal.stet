// Makes a fair game from a number. The same number always gives the same game.
import random { Rng }
import ./cluster { BeeId, Cluster, bee_count }
import ./game { Game }
import ./layout { are_touching, left_half, mirror }
import ./swarm { Swarm }

pub const seed_count = 9999

pub type Seed = Int where 1 <= it <= seed_count

const oak_start: BeeId = 13

// About one in this many pairs of touching bees has no link.
const gap_odds = 6

// One dance, left alone, gathers no more than `lone_peak` bees and is over within `lone_rounds`.
// So it takes several, timed to peak together, to make a quorum.
const lone_peak = 8
const lone_rounds = 12

pub fn new_game(seed: Seed) -> Game {
  // Nobody has a head start, and the Oak's scout makes the first move.
  claim every mood in result.swarm.moods { mood == :undecided }
  claim result.round == 1 and result.phase == :lead and result.mover() is some(:oak)

  var rng = random.new(seed)
  var network = weave(edit rng)
  while not is_well_knit(network) { network = weave(edit rng) }
  soften(edit network, edit rng)
  Game(network, Swarm.undecided(), oak_start, mirror(oak_start))
}

fn weave(edit rng: Rng) -> Cluster {
  var network = Cluster(3)
  for a in 0..bee_count {
    for b in a + 1..bee_count {
      if not are_touching(a, b) { continue }

      // Each link is decided once, together with its mirror image.
      is_first = (a, b) <= (min(mirror(a), mirror(b)), max(mirror(a), mirror(b)))
      if is_first and rng.below(gap_odds) > 0 {
        network.link(a, b)
        network.link(mirror(a), mirror(b))
      }
    }
  }

  network
}

// Whether a scout can walk to every bee, and none of them dangles by a single link.
fn is_well_knit(network: Cluster) -> Bool {
  var found: List<BeeId> = [oak_start], visited = 0
  while visited < found.size {
    fresh = network.bees[found[visited]].neighbors.filter(id => not found.has(id))
    found.append(fresh)
    visited += 1
  }

  found.size == bee_count and network.bees.all(one => one.neighbors.size >= 2)
}

// Thresholds that are drawn at random nearly always let one dance sweep the cluster. So the bees
// start too stubborn for a dance to spread at all, and each gets two chances to soften.
fn soften(edit network: Cluster, edit rng: Rng) {
  for id in 0..bee_count {
    if network.bees[id].neighbors.size <= 3 { network.set_threshold(id, 2) }
  }

  var chances = left_half + left_half
  rng.shuffle(edit chances)
  for id in chances {
    lower = network.bees[id].threshold - 1
    if lower == 0 { continue }
    var softer = network
    softer.set_threshold(id, lower)
    softer.set_threshold(mirror(id), lower)
    if left_half.all(first => fizzles(softer, first)) { network = softer }
  }
}

// Whether one dance, left alone, stays small and dies out.
fn fizzles(network: Cluster, first: BeeId) -> Bool {
  if network.bees[first].neighbors.all(id => network.bees[id].threshold > 1) { return true }
  var trial = Swarm.undecided()
  trial.moods[first] = trial.moods[first].visited_by(:oak)
  for _ in 0..lone_rounds {
    trial = trial.next(network)
    dancers = trial.head_count(:oak)
    if dancers == 0 or dancers > lone_peak { return dancers == 0 }
  }

  false
}
