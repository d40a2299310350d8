// What the swarm will do if the scouts leave it alone.
import ./bee { Mood, Site, dance_rounds }
import ./cluster { BeeId, Cluster, bee_count }
import ./game { Game, Outcome, quorum }
import ./swarm { Swarm }

pub const horizon = 5

// `steps[n]` is the game after the swarm has responded n more times.
pub type Forecast { pub readonly steps: List<Game> }
  claim @steps.size >= 1
  claim every n in 1..@steps.size {
    @steps[n].swarm == @steps[n - 1].swarm.next(@steps[n - 1].cluster)
  }

// Looks as far as the horizon, or the end of the game.
pub fn Forecast.new(take start: Game) -> Forecast {
  claim result.steps[0] == start
  claim result.steps.size <= 6
  claim result.steps.size == 6 or result.steps[result.steps.size - 1].is_over()

  // It never looks past a win, so a quorum that comes second doesn't count.
  claim every n in 1..result.steps.size { not result.steps[n - 1].is_over() }
  claim every n in 0..result.steps.size {
    result.steps[n].round == start.round + n and result.steps[n].cluster == start.cluster
  }

  var steps: List<Game> = [start]
  while steps.size <= horizon and not steps[steps.size - 1].is_over() {
    var next = steps[steps.size - 1]
    next.end_round()
    steps.push(next)
  }

  Forecast { steps }
}

// The sum that gives a site's head count at the end of a round that's still to come.
pub data Reckoning { round: Int, dancing: Int, tiring: Int, joining: Int }

pub fn Reckoning.total(self) -> Int { @dancing - @tiring + @joining }

fn is_recruit(mood: Mood, site: Site) -> Bool {
  mood is :dancing(chosen, rounds) and chosen == site and rounds == dance_rounds
}

fn recruits(bees: Swarm, site: Site) -> Size { bees.moods.count(mood => is_recruit(mood, site)) }

pub fn Forecast.reckon(self, site: Site, step: Size) -> Reckoning {
  require step < @steps.size
  claim result.dancing == @steps[0].swarm.head_count(site)
  claim result.tiring == @steps[..step].sum(past => Int(past.swarm.tiring(site)))
  claim result.total() == @steps[step].swarm.head_count(site)

  dancing = @steps[0].swarm.head_count(site)
  var tiring = 0, joining = 0
  for n in 0..step {
    invariant dancing - tiring + joining == @steps[n].swarm.head_count(site)

    proof every_head_is_counted(@steps[n].swarm, @steps[n].cluster, site, bee_count)
    tiring += @steps[n].swarm.tiring(site)
    joining += recruits(@steps[n + 1].swarm, site)
  }

  // A game that was won by a scout's own dance never got to the end of its round.
  round = if @steps[step].phase == :lead { @steps[step].round - 1 } else { @steps[step].round }
  Reckoning { round, dancing, tiring, joining }
}

// Whether the site's cascades will win the swarm as they stand.
pub fn Forecast.is_within_reach(self, site: Site) -> Bool {
  // It's never a false hope, and never a missed chance.
  claim result == (@steps[@steps.size - 1].outcome() == some(Outcome.chosen(site)))

  last = @steps.size - 1
  total = @reckon(site, last).total()
  total >= quorum and total > @reckon(site.rival(), last).total()
}

// The step at which the site wins, or else the first step to come at which it's largest.
pub fn Forecast.peak_step(self, site: Site) -> Size {
  claim result < @steps.size
  claim result >= 1 or @steps.size == 1
  claim @is_within_reach(site) or every n in 1..@steps.size {
    @steps[n].swarm.head_count(site) <= @steps[result].swarm.head_count(site)
  }

  var peak = @steps.size - 1
  if @is_within_reach(site) { return peak }
  for n in reverse 1..@steps.size {
    if @steps[n].swarm.head_count(site) >= @steps[peak].swarm.head_count(site) { peak = n }
  }

  peak
}

pub fn Forecast.peak(self, site: Site) -> Reckoning { @reckon(site, @peak_step(site)) }

// The first step to come at which the site is smallest.
fn Forecast.trough_step(self, site: Site) -> Size {
  claim result < @steps.size
  claim result >= 1 or @steps.size == 1
  claim every n in 1..@steps.size {
    @steps[n].swarm.head_count(site) >= @steps[result].swarm.head_count(site)
  }

  var trough = @steps.size - 1
  for n in reverse 1..@steps.size {
    if @steps[n].swarm.head_count(site) <= @steps[trough].swarm.head_count(site) { trough = n }
  }

  trough
}

// Where a site's head count is heading, with the sum for the round that shows it. A site outlasts
// its rival if it wins with fewer dancers than it has now, as it can after a dead heat.
pub type Trend =
  | climbs(Reckoning)
  | peaks(Reckoning)
  | fades(Reckoning)
  | outlasts(Reckoning)
  | dies_out

// Once a win is in sight, only the winner has a trend.
pub fn Forecast.trend(self, site: Site) -> Trend {
  proved require not @is_within_reach(site.rival())
  spec now = @steps[0].swarm.head_count(site)

  // No site is promised a peak or a climb that's below what it already has.
  claim if result is :climbs(top) | :peaks(top) { top.total() >= now }

  // A site fades exactly when nobody wins, and it stays below its count without dying out at once.
  claim (result is :fades(_))
    == (@steps[@steps.size - 1].outcome() is not some(:chosen(_))
      and (every n in 1..@steps.size { @steps[n].swarm.head_count(site) < now })
      and (any n in 1..@steps.size { @steps[n].swarm.head_count(site) > 0 }))

  // It fades from its count now to the lowest that's forecast.
  claim if result is :fades(low) {
    low.dancing == now
      and (every n in 1..@steps.size { low.total() <= @steps[n].swarm.head_count(site) })
      and (any n in 1..@steps.size { low.total() == @steps[n].swarm.head_count(site) })
  }

  peak = @peak(site)
  if peak.total() == 0 { return :dies_out }
  if peak.total() < peak.dancing {
    if @is_within_reach(site) { return :outlasts(peak) }
    return :fades(@reckon(site, @trough_step(site)))
  }

  // A head count that's highest at the horizon may go higher yet, so it isn't called a peak.
  is_rising = @peak_step(site) == horizon and not @steps[horizon].is_over()
  if is_rising { :climbs(peak) } else { :peaks(peak) }
}

// The first step at which a bee is dancing, and for which site.
pub fn Forecast.first_dance(self, id: BeeId) -> (Int, Site)? {
  for n, step in @steps {
    if step.swarm.moods[id] is :dancing(site, _) { return (n, site) }
  }

  none
}

// Among the first `size` bees, a round changes the head count only by those who tire or join.
proof fn every_head_is_counted(bees: Swarm, network: Cluster, site: Site, size: Int) {
  require 0 <= size <= bee_count

  spec earlier = bees.moods[..size]
  spec later = bees.next(network).moods[..size]
  claim later.count(mood => mood.supports(site))
    == earlier.count(mood => mood.supports(site))
      - earlier.count(mood => mood.is_tiring(site))
      + later.count(mood => is_recruit(mood, site))

  if size > 0 { every_head_is_counted(bees, network, site, size - 1) }
}
