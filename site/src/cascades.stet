// Traces each dancer back to the scout's dance that set her off. The dancers who share one are a
// cascade, which is known by its site and the round in which it began.
import ./bee { Site }
import ./cluster { BeeId, bee_count }
import ./game { Game }

pub data Cascade { site: Site, began: Int, size: Int }

// The cascades at the end of a round, oldest first.
pub data Census { key round: Int, cascades: List<Cascade> }

pub fn Census.for_site(self, site: Site) -> List<Cascade> {
  @cascades.filter(one => one.site == site)
}

pub fn Census.total(self, site: Site) -> Int { @for_site(site).sum(one => one.size) }

// Whether each site's cascades add up to its head count.
spec fn adds_up(cascades: [Cascade], moment: Game) -> Bool {
  every site: Site {
    cascades.filter(one => one.site == site).sum(one => one.size) == moment.swarm.head_count(site)
  }
}

// Whether a round ends at this moment, or is cut short by a win, in a game that was still going.
spec fn ends_round(moments: [Game], at: Int) -> Bool {
  1 <= at < moments.size
    and (every earlier in 0..at { moments[earlier].outcome() is none })
    and (moments[at].round > moments[at - 1].round or moments[at].outcome() is not none)
}

// Takes a census whenever a round ends, or is cut short by a win.
pub fn follow(moments: [Game]) -> List<Census> {
  spec ends = range_list(0, moments.size).filter(at => ends_round(moments, at))
  claim result.size == ends.size
  claim every n, at in ends {
    result[n].round == moments[at - 1].round and adds_up(result[n].cascades, moments[at])
  }

  // The total that the chart prints over a bar is that head count too.
  claim every n, at in ends {
    every site: Site { result[n].total(site) == moments[at].swarm.head_count(site) }
  }

  var origins = List.filled(bee_count, 0), censuses = List<Census>()
  for i in 1..moments.size {
    spec done = range_list(0, i).filter(at => ends_round(moments, at))

    invariant every earlier in 0..i - 1 { moments[earlier].outcome() is none }

    // There's a census for each round that has ended so far, and it has that moment's head counts.
    invariant censuses.size == done.size
    invariant every n, at in done {
      censuses[n].round == moments[at - 1].round and adds_up(censuses[n].cascades, moments[at])
    }

    (before, after) = (moments[i - 1], moments[i])
    if before.is_over() { break }
    origins = List.filled_by(bee_count, id => origin_of(id, before, after, origins))
    if after.round > before.round or after.is_over() {
      censuses.push(Census { round: before.round, cascades: gather(after, origins) })
    }
  }

  censuses
}

// A bee who's recruited by several cascades joins the newest, since that one tipped the balance.
fn origin_of(id: BeeId, before: Game, after: Game, origins: [Int]) -> Int {
  :dancing(site, _) = after.swarm.moods[id] else return 0
  if before.swarm.moods[id].supports(site) { return origins[id] }
  if after.round == before.round { return before.round }
  recruiters =
    before.cluster.bees[id].neighbors.filter(other => before.swarm.moods[other].supports(site))
  recruiters.map(other => origins[other]).max() else panic("a recruit had a dancing neighbor")
}

fn gather(moment: Game, origins: [Int]) -> List<Cascade> {
  claim adds_up(result, moment)
  claim every one in result { one.size >= 1 }
  claim every i in 1..result.size { result[i - 1].began <= result[i].began }

  var sizes = Map<(Site, Int), Int>()
  for id, mood in moment.swarm.moods {
    invariant every _, size in sizes { size >= 1 }
    invariant every own: Site {
      sizes.entry_list().sum(entry => if entry.key.0 == own { entry.value } else { 0 })
        == moment.swarm.moods[..id].count(seen => seen.supports(own))
    }

    if mood is :dancing(site, _) { sizes.get_or_insert((site, origins[id]), 0) += 1 }
  }

  sizes.map(((site, began), size) => Cascade { site, began, size }).sorted_by(one => one.began)
}
