// What the swarm will do if the scouts leave it alone.
import ./bee { Mood, Site, dance_rounds }
import ./cluster { BeeId, Cluster, bee_count }
import ./game { Game, Outcome, is_response, quorum }
import ./swarm { Swarm }

pub const horizon = 5

// `steps[n]` is the game after the swarm has responded n more times.
pub type Forecast { pub readonly steps: List<Game> }
  claim 1 <= @steps.size <= 6
  claim @steps.size == 6 or @steps[@steps.size - 1].outcome() is not none
  // It never looks past a win, so a quorum that comes second doesn't count.
  claim every n in 1..@steps.size { is_response(@steps[n - 1], @steps[n]) }
  claim every n in 0..@steps.size { @steps[n].round == @steps[0].round + n }

// A site's head count after the swarm has responded n more times.
pub spec fn Forecast.heads(self, site: Site, n: Int) -> Int {
  require 0 <= n < @steps.size

  @steps[n].swarm.head_count(site)
}

// Whether the site gets the swarm before the forecast ends.
pub spec fn Forecast.is_won_by(self, site: Site) -> Bool {
  @steps[@steps.size - 1].outcome() == some(Outcome.chosen(site))
}

// The step that shows how a round ends.
pub spec fn Forecast.step_of(self, round: Int) -> Int { round - @steps[0].round + 1 }

// Looks as far as the horizon, or the end of the game.
pub fn Forecast.new(take start: Game) -> Forecast {
  claim result.steps[0] == start
  claim every step in result.steps { step.cluster == start.cluster }

  var steps: List<Game> = [start]
  while steps.size <= horizon and not steps[steps.size - 1].is_over() {
    var next = steps[steps.size - 1]
    next.end_round()
    steps.push(next)
  }

  Forecast { steps }
}

// The sum that gives a site's head count at the end of a round that's still to come.
pub data Reckoning { round: Int, dancing: Int, tiring: Int, joining: Int }

pub fn Reckoning.total(self) -> Int { @dancing - @tiring + @joining }

fn is_recruit(mood: Mood, site: Site) -> Bool {
  mood is :dancing(chosen, rounds) and chosen == site and rounds == dance_rounds
}

fn recruits(bees: Swarm, site: Site) -> Size { bees.moods.count(mood => is_recruit(mood, site)) }

pub fn Forecast.reckon(self, site: Site, step: Size) -> Reckoning {
  require step < @steps.size
  claim result.dancing == @steps[0].swarm.head_count(site)
  claim result.tiring == @steps[..step].sum(past => Int(past.swarm.tiring(site)))
  claim result.total() == @steps[step].swarm.head_count(site)
  claim if step >= 1 { @step_of(result.round) == step }

  dancing = @steps[0].swarm.head_count(site)
  var tiring = 0, joining = 0
  for n in 0..step {
    invariant dancing - tiring + joining == @steps[n].swarm.head_count(site)

    proof every_head_is_counted(@steps[n].swarm, @steps[n].cluster, site, bee_count)
    tiring += @steps[n].swarm.tiring(site)
    joining += recruits(@steps[n + 1].swarm, site)
  }

  // A game that was won by a scout's own dance never got to the end of its round.
  round = if @steps[step].phase == :lead { @steps[step].round - 1 } else { @steps[step].round }
  Reckoning { round, dancing, tiring, joining }
}

// Whether the site's cascades will win the swarm as they stand.
pub fn Forecast.is_within_reach(self, site: Site) -> Bool {
  // It's never a false hope, and never a missed chance.
  claim result == @is_won_by(site)

  last = @steps.size - 1
  total = @reckon(site, last).total()
  total >= quorum and total > @reckon(site.rival(), last).total()
}

// No step to come has more of the site's dancers than this one, and no earlier one has as many.
pub spec fn Forecast.is_first_high(self, site: Site, step: Int) -> Bool {
  0 <= step < @steps.size
    and (every n in 1..@steps.size { @heads(site, n) <= @heads(site, step) })
    and (every n in 1..step { @heads(site, n) < @heads(site, step) })
}

// No step to come has fewer, and no earlier one has as few.
spec fn Forecast.is_first_low(self, site: Site, step: Int) -> Bool {
  0 <= step < @steps.size
    and (every n in 1..@steps.size { @heads(site, n) >= @heads(site, step) })
    and (every n in 1..step { @heads(site, n) > @heads(site, step) })
}

// Whether a sum is for a round to come, and goes from the site's head count now to its count then.
pub spec fn Forecast.bears_out(self, site: Site, sum: Reckoning) -> Bool {
  step = @step_of(sum.round)
  1 <= step < @steps.size
    and sum.dancing == @heads(site, 0)
    and sum.tiring == @steps[..step].sum(past => Int(past.swarm.tiring(site)))
    and sum.dancing - sum.tiring + sum.joining == @heads(site, step)
}

// Whether a sum is for the round in which the site wins, or else the first in which it's largest.
pub spec fn Forecast.is_peak(self, site: Site, sum: Reckoning) -> Bool {
  step = @step_of(sum.round)
  @bears_out(site, sum)
    and if @is_won_by(site) { step == @steps.size - 1 } else { @is_first_high(site, step) }
}

// The step at which the site wins, or else the first step to come at which it's largest.
pub fn Forecast.peak_step(self, site: Site) -> Size {
  claim result < @steps.size
  claim result >= 1 or @steps.size == 1
  claim if @is_won_by(site) { result == @steps.size - 1 } else { @is_first_high(site, result) }

  var peak = @steps.size - 1
  if @is_within_reach(site) { return peak }
  for n in reverse 1..@steps.size {
    if @steps[n].swarm.head_count(site) >= @steps[peak].swarm.head_count(site) { peak = n }
  }

  peak
}

pub fn Forecast.peak(self, site: Site) -> Reckoning {
  claim if @steps.size > 1 { @is_peak(site, result) }

  @reckon(site, @peak_step(site))
}

// The first step to come at which the site is smallest.
fn Forecast.trough_step(self, site: Site) -> Size {
  claim result < @steps.size
  claim result >= 1 or @steps.size == 1
  claim @is_first_low(site, result)

  var trough = @steps.size - 1
  for n in reverse 1..@steps.size {
    if @steps[n].swarm.head_count(site) <= @steps[trough].swarm.head_count(site) { trough = n }
  }

  trough
}

// Where a site's head count is heading, with the sum for the round that shows it. A site outlasts
// its rival if it wins with fewer dancers than it has now, as it can after a dead heat.
pub type Trend =
  | climbs(Reckoning)
  | peaks(Reckoning)
  | fades(Reckoning)
  | outlasts(Reckoning)
  | dies_out

// Once a win is in sight, only the winner has a trend.
pub fn Forecast.trend(self, site: Site) -> Trend {
  proved require not @is_won_by(site.rival())
  spec now = @heads(site, 0)
  spec last = @steps.size - 1

  // No site is promised a peak or a climb that's below what it already has.
  claim if result is :climbs(top) | :peaks(top) { top.total() >= now }

  // A site that will grow is never written off.
  claim if any n in 1..=last { @heads(site, n) > now } { result is not :fades(_) | :dies_out }

  // A site fades exactly when nobody wins, and it stays below its count without dying out at once.
  claim (result is :fades(_))
    == (@steps[last].outcome() is not some(:chosen(_))
      and (every n in 1..=last { @heads(site, n) < now })
      and (any n in 1..=last { @heads(site, n) > 0 }))

  // It dies out exactly when it has no dancers to come, or none left as the game ends.
  claim (result is :dies_out) == every n in min(1, last)..=last { @heads(site, n) == 0 }

  // It outlasts its rival exactly when it wins with fewer dancers than it has now.
  claim (result is :outlasts(_)) == (@is_won_by(site) and @heads(site, last) < now)

  // It climbs exactly when the game outruns the forecast, whose last count is its highest. Any
  // other site peaks.
  claim (result is :climbs(_))
    == (@steps[last].outcome() is none and @is_first_high(site, last) and @heads(site, last) >= now)

  // Each sum is for the first round that has the highest or lowest count, or else for the win.
  claim if last > 0 and result is :climbs(top) | :peaks(top) | :outlasts(top) {
    @is_peak(site, top)
  }

  claim if result is :fades(low) {
    @bears_out(site, low) and @is_first_low(site, @step_of(low.round))
  }

  peak = @peak(site)
  if peak.total() == 0 { return :dies_out }
  if peak.total() < peak.dancing {
    if @is_within_reach(site) { return :outlasts(peak) }
    return :fades(@reckon(site, @trough_step(site)))
  }

  // A head count that's highest at the horizon may go higher yet, so it isn't called a peak.
  is_rising = @peak_step(site) == horizon and not @steps[horizon].is_over()
  if is_rising { :climbs(peak) } else { :peaks(peak) }
}

// The first step at which a bee is dancing, and for which site.
pub fn Forecast.first_dance(self, id: BeeId) -> (Int, Site)? {
  spec first = @steps.find_where(step => step.swarm.moods[id] is :dancing(_, _))
  claim (result is none) == (first is none)
  claim if result is some((n, site)) {
    first == some(n) and @steps[n].swarm.moods[id].supports(site)
  }

  for n, step in @steps {
    if step.swarm.moods[id] is :dancing(site, _) { return (n, site) }
  }

  none
}

// What a move does to a bee's first dance, which is some steps from now and for a site.
pub type Prospect = changed(Int, Site) | same(Int, Site) | averted(Int, Site)

// Compares this forecast, which follows a move, with the one that doesn't.
pub fn Forecast.prospect(self, unmoved: Forecast, id: BeeId) -> Prospect? {
  spec dance = @first_dance(id)
  spec anyway = unmoved.first_dance(id)
  claim (result is some(:same(_, _))) == (dance is not none and dance == anyway)
  claim (result is some(:changed(_, _))) == (dance is not none and dance != anyway)
  claim if result is some(:changed(step, site) | :same(step, site)) { dance == some((step, site)) }

  // A dance isn't called averted if it's only that the game is won before it.
  claim (result is some(:averted(_, _)))
    == (dance is none and anyway is some((step, _)) and step < @steps.size)
  claim if result is some(:averted(step, site)) { anyway == some((step, site)) }

  otherwise = unmoved.first_dance(id)
  if @first_dance(id) is some((step, site)) {
    return if otherwise == (step, site) { :same(step, site) } else { :changed(step, site) }
  }

  (step, site) = try otherwise
  if step < @steps.size { :averted(step, site) } else { none }
}

// Among the first `size` bees, a round changes the head count only by those who tire or join.
proof fn every_head_is_counted(bees: Swarm, network: Cluster, site: Site, size: Int) {
  require 0 <= size <= bee_count

  spec earlier = bees.moods[..size]
  spec later = bees.next(network).moods[..size]
  claim later.count(mood => mood.supports(site))
    == earlier.count(mood => mood.supports(site))
      - earlier.count(mood => mood.is_tiring(site))
      + later.count(mood => is_recruit(mood, site))

  if size > 0 { every_head_is_counted(bees, network, site, size - 1) }
}
