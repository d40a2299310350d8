// Whose turn it is, where a scout may go, and who has won.
import ./bee { Site }
import ./cluster { BeeId, Cluster, bee_count }
import ./swarm { Swarm }

pub const quorum = 18
pub const last_round = 24

// In each round one scout leads, the other follows, and then the swarm responds.
pub type Phase = lead | follow | respond

pub type Outcome = chosen(Site) | nightfall

pub type Game {
  pub readonly cluster: Frozen<Cluster>,
  pub readonly swarm: Swarm,
  oak_scout: BeeId,
  tower_scout: BeeId,
  pub readonly round: Int = 1,
  pub readonly phase: Phase = :lead,
}
  claim @oak_scout != @tower_scout
  claim 1 <= @round <= last_round + 1

pub fn Game.new(
  take cluster: Cluster,
  take swarm: Swarm,
  oak_scout: BeeId,
  tower_scout: BeeId,
) -> Game {
  require oak_scout != tower_scout
  claim result.cluster == Frozen.of(cluster) and result.swarm == swarm
  claim result.scout(:oak) == oak_scout and result.scout(:tower) == tower_scout

  // The Oak leads the first round.
  claim result.round == 1 and result.phase == :lead and result.leader() == :oak

  Game { cluster: Frozen.of(cluster), swarm, oak_scout, tower_scout }
}

// The bee beside whom a site's scout is standing.
pub fn Game.scout(self, site: Site) -> BeeId {
  if site == :oak { @oak_scout } else { @tower_scout }
}

// The scouts take turns to lead, since the one who follows has the last word before the swarm's.
pub fn Game.leader(self) -> Site {
  if @round % 2 == 1 { :oak } else { :tower }
}

// How the game ended, if it has.
pub fn Game.outcome(self) -> Outcome? {
  claim every site: Site {
    (result == some(Outcome.chosen(site)))
      == (@swarm.head_count(site) >= 18
        and @swarm.head_count(site) > @swarm.head_count(site.rival()))
  }

  claim if @round > 24 { result is not none } else { result != some(Outcome.nightfall) }

  (oak, tower) = (@swarm.head_count(:oak), @swarm.head_count(:tower))
  if max(oak, tower) >= quorum and oak != tower {
    return :chosen(if oak > tower { :oak } else { :tower })
  }

  if @round > last_round { :nightfall } else { none }
}

pub fn Game.is_over(self) -> Bool { @outcome() is not none }

// Whose scout moves next. It's none while the swarm responds, and once the game is over.
pub fn Game.mover(self) -> Site? {
  claim (result is none) == (@outcome() is not none or @phase == :respond)

  // The leader moves first, and her rival second.
  claim if result is some(site) { (site == @leader()) == (@phase == :lead) }

  if @is_over() { return none }
  match @phase {
    :lead => @leader()
    :follow => @leader().rival()
    :respond => none
  }
}

// A scout stays put or walks up to two links, but not onto or past the other scout.
pub fn Game.can_reach(self, site: Site, target: BeeId) -> Bool {
  spec here = @scout(site)
  spec taken = @scout(site.rival())
  spec is_two_away = any middle in 0..bee_count {
    middle != taken
      and @cluster.bees[here].neighbors.has(middle)
      and @cluster.bees[middle].neighbors.has(target)
  }

  claim result
    == (target != taken
      and (target == here or @cluster.bees[here].neighbors.has(target) or is_two_away))

  (from, blocked) = (@scout(site), @scout(site.rival()))
  if target == blocked { return false }
  target == from or @cluster.bees[from].neighbors.any(step => {
    step == target or (step != blocked and @cluster.are_linked(step, target))
  })
}

pub fn Game.is_legal(self, target: BeeId) -> Bool {
  @mover() is some(site) and @can_reach(site, target)
}

pub fn Game.moves(self) -> List<BeeId> {
  claim every id in result { @is_legal(id) }
  claim every id in 0..bee_count {
    if @is_legal(id) { result.has(id) }
  }

  claim result.all_distinct(id => id)

  // A scout is never stuck.
  claim if @mover() is some(site) { result.has(@scout(site)) }

  site = @mover() else return []
  var moves = List<BeeId>()
  for id in 0..bee_count {
    invariant moves.all_distinct(one => one) and every one in moves { one < id }

    if @can_reach(site, id) { moves.push(id) }
  }

  moves
}

// A move uses up the scout's turn, and changes only her place and the bee that she visits.
pub spec fn is_move(before: Game, target: BeeId, after: Game) -> Bool {
  site = before.mover() else return false
  before.can_reach(site, target)
    and Int(after.phase) == Int(before.phase) + 1
    and after.mover() != some(site)
    and after.round == before.round
    and after.leader() == before.leader()
    and identical(after.cluster, before.cluster)
    and after.scout(site) == target
    and after.scout(site.rival()) == before.scout(site.rival())
    and after.swarm.moods[target] == before.swarm.moods[target].visited_by(site)
    and every id in 0..bee_count {
      id == target or after.swarm.moods[id] == before.swarm.moods[id]
    }
}

// The swarm's response starts the next round, which the other scout leads from where she stands.
pub spec fn is_response(before: Game, after: Game) -> Bool {
  before.outcome() is none
    and after.swarm == before.swarm.next(before.cluster)
    and after.round == before.round + 1
    and after.phase == :lead
    and after.leader() != before.leader()
    and identical(after.cluster, before.cluster)
    and every site: Site { after.scout(site) == before.scout(site) }
}

// Sends the mover's scout to a bee, for whom she dances or whom she stops.
pub fn Game.play(edit self, target: BeeId) -> Bool {
  claim result == (old self).is_legal(target)
  claim if result { is_move(old self, target, self) } else { identical(self, old self) }
  claim if (old self).outcome() is not none { not result }

  site = @mover() else return false
  if not @can_reach(site, target) { return false }
  if site == :oak { @oak_scout = target } else { @tower_scout = target }
  @swarm.moods[target] = @swarm.moods[target].visited_by(site)
  @phase = if @phase == :lead { :follow } else { :respond }
  true
}

// Lets the swarm respond. A forecast calls this early, to see what happens if no scout acts.
pub fn Game.end_round(edit self) {
  // The first site to reach the quorum keeps the swarm.
  claim if (old self).outcome() is not none { identical(self, old self) }
  claim if (old self).outcome() is none { is_response(old self, self) }

  if @is_over() { return }
  @swarm = @swarm.next(@cluster)
  @round += 1
  @phase = :lead
}

// The game as it would be after a legal move.
pub fn Game.after(self, target: BeeId) -> Game {
  claim is_move(self, target, result)

  var next = self
  if not next.play(target) { panic("the scout can't go there") }
  next
}
