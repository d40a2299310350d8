// What every bee is doing, and how that changes from one round to the next.
import ./bee { Mood, Pressure, Site }
import ./cluster { BeeId, Cluster, bee_count }

pub data Swarm { moods: List<Mood> } where moods.size == bee_count

pub fn Swarm.undecided() -> Swarm { Swarm { moods: List.filled(bee_count, Mood.undecided) } }

pub fn Swarm.head_count(self, site: Site) -> Size {
  // Every claim about a quorum rests on this count, so it's spelled out without `supports`.
  claim result == @moods.count(mood => mood is :dancing(chosen, _) and chosen == site)

  @moods.count(mood => mood.supports(site))
}

// How many of the site's dancers will stop when this round ends.
pub fn Swarm.tiring(self, site: Site) -> Size {
  claim result == @moods.count(mood => mood == :dancing(site, 1))

  @moods.count(mood => mood.is_tiring(site))
}

pub fn Swarm.pressure_on(self, id: BeeId, cluster: Cluster) -> Pressure {
  spec neighbors = cluster.bees[id].neighbors
  claim result.oak == neighbors.count(other => @moods[other].supports(:oak))
  claim result.tower == neighbors.count(other => @moods[other].supports(:tower))

  var oak = 0, tower = 0
  for other in cluster.bees[id].neighbors {
    if @moods[other] is :dancing(site, _) {
      if site == :oak { oak += 1 } else { tower += 1 }
    }
  }

  Pressure { oak, tower }
}

// The swarm a round later. It's a new value, so no bee can see another's change until next round.
pub fn Swarm.next(self, cluster: Cluster) -> Swarm {
  claim every id in 0..bee_count {
    result.moods[id] == @moods[id].next(cluster.bees[id].threshold, @pressure_on(id, cluster))
  }

  // A bee who's pressed equally by both sides stays undecided.
  claim every id in 0..bee_count {
    if @moods[id] == :undecided
        and @pressure_on(id, cluster).oak == @pressure_on(id, cluster).tower {
      result.moods[id] == :undecided
    }
  }

  // Persuasion never jumps: a site's dancer was dancing for it already, or had a neighbor who was.
  claim every id in 0..bee_count {
    every site: Site {
      if result.moods[id].supports(site) and not @moods[id].supports(site) {
        cluster.bees[id].neighbors.any(other => @moods[other].supports(site))
      }
    }
  }

  moods = List.filled_by(
    bee_count,
    id => @moods[id].next(cluster.bees[id].threshold, @pressure_on(id, cluster)),
  )
  Swarm { moods }
}

// The pressure on a bee is a count of other bees, so no dancer presses her twice.
pub proof fn each_dancer_presses_once(bees: Swarm, cluster: Cluster, id: BeeId, site: Site) {
  spec dancers = range_list(0, bee_count).filter(other => {
    other != id and cluster.are_linked(other, id) and bees.moods[other].supports(site)
  })

  claim bees.pressure_on(id, cluster).toward(site) == dancers.size

  spec heard = cluster.bees[id].neighbors.filter(other => bees.moods[other].supports(site))
  prove every other in heard { range_list(0, bee_count)[other] == other }
  pigeonhole(heard, other => other, dancers)
  pigeonhole(dancers, other => other, heard)
}
