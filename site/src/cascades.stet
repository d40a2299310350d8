// Traces each dancer back to the scout's dance that set her off. The dancers who share one are a
// cascade, which is known by its site and the round in which it began.
import ./bee { Site }
import ./cluster { BeeId, bee_count }
import ./game { Game }

pub data Cascade { site: Site, began: Int, size: Int }

// The cascades at the end of a round, oldest first.
pub data Census { key round: Int, cascades: List<Cascade> }

pub fn Census.for_site(self, site: Site) -> List<Cascade> {
  @cascades.filter(one => one.site == site)
}

pub fn Census.total(self, site: Site) -> Int { @for_site(site).sum(one => one.size) }

// Takes a census whenever a round ends, or is cut short by a win.
pub fn follow(moments: [Game]) -> List<Census> {
  var origins = List.filled(bee_count, 0), censuses = List<Census>()
  for i in 1..moments.size {
    (before, after) = (moments[i - 1], moments[i])
    if before.is_over() { break }
    origins = List.filled_by(bee_count, id => origin_of(id, before, after, origins))
    if after.round > before.round or after.is_over() {
      censuses.push(Census { round: before.round, cascades: gather(after, origins) })
    }
  }

  censuses
}

// A bee who's recruited by several cascades joins the newest, since that one tipped the balance.
fn origin_of(id: BeeId, before: Game, after: Game, origins: [Int]) -> Int {
  :dancing(site, _) = after.swarm.moods[id] else return 0
  if before.swarm.moods[id].supports(site) { return origins[id] }
  if after.round == before.round { return before.round }
  recruiters =
    before.cluster.bees[id].neighbors.filter(other => before.swarm.moods[other].supports(site))
  recruiters.map(other => origins[other]).max() else panic("a recruit had a dancing neighbor")
}

fn gather(moment: Game, origins: [Int]) -> List<Cascade> {
  var sizes = Map<(Site, Int), Int>()
  for id, mood in moment.swarm.moods {
    if mood is :dancing(site, _) { sizes.get_or_insert((site, origins[id]), 0) += 1 }
  }

  sizes.map(((site, began), size) => Cascade { site, began, size }).sorted_by(one => one.began)
}
