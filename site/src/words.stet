// The sentences that the page builds from a game.
import ./bee { Site }
import ./cascades { Census }
import ./cluster { BeeId, bee_count }
import ./forecast { Forecast, Reckoning, Trend }
import ./game { Game, Outcome }
import ./last_chance { Chance }
import ./remark
import ./setup { Rival }
import ./story { Move, Story }

const names: List<Text> = [
  "Acacia", "Aster", "Azalea", "Basil", "Betony", "Borage", "Bramble", "Bryony", "Camellia",
  "Cherry", "Clover", "Crocus", "Dahlia", "Daisy", "Erica", "Fennel", "Fern", "Freesia", "Ginger",
  "Hazel", "Heather", "Holly", "Iris", "Ivy", "Jasmine", "Juniper", "Laurel", "Lilac", "Lupin",
  "Mallow", "Myrtle", "Nettle", "Olive", "Pansy", "Poppy", "Quince", "Rose", "Sage", "Sorrel",
  "Tansy", "Violet", "Willow", "Zinnia",
]

expect Set.of(names).size == bee_count

pub fn name_of(id: BeeId) -> Text { names[id] }

pub fn bee_named(name: Str) -> BeeId? { BeeId.of(try names.find_where(one => one == name)) }

// How a player picks out a bee to preview.
pub fn pointing(is_finger: Bool) -> Text {
  if is_finger { "Tap" } else { "Point at" }
}

// A rival's name in the middle of a sentence.
pub fn opponent(rival: Rival) -> Text {
  if rival.is_computer() { "the {rival.name} scout" } else { "a friend" }
}

// What a site's scout would do on reaching this bee.
pub fn deed(now: Game, site: Site, id: BeeId) -> Text {
  match now.swarm.moods[id] {
    :undecided => "Dance for {names[id]}"
    :dancing(chosen, _) if chosen == site => "Keep {names[id]} dancing"
    :dancing(_, _) => "Stop {names[id]}"
    :resting => "Dance in vain for {names[id]}, who's resting"
  }
}

pub fn about_move(move: Move) -> Text {
  "The {move.site.nickname}'s scout {if move.is_stop { "silenced" } else { "danced for" }} {names[move.target]}."
}

// What led to a story's latest moment.
pub fn about_moment(told: Story) -> Text {
  move = told.moves().last() else return "The game began."
  if told.now().phase == :lead { "The swarm responded." } else { about_move(move) }
}

pub fn about_bee(now: Game, id: BeeId) -> Text {
  match now.swarm.moods[id] {
    :dancing(site, rounds) =>
      "{names[id]} has {rounds.with_noun("round", "rounds")} of dancing left for the {site.title}."
    :resting => "{names[id]} is resting, and ignores every dance this round."
    :undecided => {
      needed = now.cluster.bees[id].threshold.with_noun("dancing neighbor", "dancing neighbors")
      "{names[id]} needs {needed}. {about_pressure(now, id)}"
    }
  }
}

fn about_pressure(now: Game, id: BeeId) -> Text {
  pressure = now.swarm.pressure_on(id, now.cluster)
  match (pressure.oak, pressure.tower) {
    (0, 0) => "She has none."
    (oak, 0) => "She has {oak} for the Oak."
    (0, tower) => "She has {tower} for the Tower."
    (oak, tower) if oak == tower => "She's torn, with {oak} for each site."
    (oak, tower) => "She has {oak} for the Oak and {tower} for the Tower."
  }
}

pub fn verdict(outcome: Outcome) -> Text {
  match outcome {
    :chosen(site) => "The swarm flies to the {site.title}!"
    :nightfall => "Night falls on an undecided swarm."
  }
}

pub fn about_chance(loser: Site, chance: Chance) -> Text {
  "The {loser.nickname}'s last chance was in round {chance.round}: {chance.holding.size} of {chance.moves} moves held out."
}

pub fn about_holding(holding: [BeeId]) -> Text {
  last = holding.last() else panic("some move holds out at a last chance")
  others = holding[..holding.size - 1].map(name_of).join(", ")
  if others.is_empty() {
    "Only {names[last]} held out."
  } else {
    "{others} and {names[last]} held out."
  }
}

// What the Bell Tower's scout says of a forecast.
pub fn rival_remark(ahead: Forecast) -> Text {
  match remark.about(ahead) {
    :will_win(round) => "The quorum is within reach. I'll have it in round {round}!"
    :will_lose(round) => "You'll have the quorum in round {round}, unless I butt in."
    :no_dancers => "Wait until they hear about my lovely dry belfry."
    :dead_heat(round) => "Round {round} will be a dead heat."
    :too_many_tire(shortfall, round) =>
      "Too many will tire. I'll be {shortfall} short in round {round}."
    :falls_short(shortfall, round) =>
      "As things stand, I'll still be {shortfall} short in round {round}."
  }
}

// What follows a site's name in a clause about its trend.
fn course(trend: Trend) -> Text {
  match trend {
    :climbs(top) => "climbs to {top.total()} by round {top.round}"
    :peaks(top) => "peaks at {top.total()} in round {top.round}"
    :fades(low) => "fades from {low.dancing} to {low.total()} by round {low.round}"
    :outlasts(last) => "wins the swarm in round {last.round}, with {last.total()}"
    :dies_out => "has no cascade to come"
  }
}

// Where the cascades are heading, as a clause.
fn prospects(ahead: Forecast) -> Text {
  if Site.all.first_where(site => ahead.is_within_reach(site)) is some(winner) {
    if ahead.steps.size == 1 { return "the {winner.nickname} wins the swarm at once" }
    return "the {winner.nickname} wins the swarm in round {ahead.peak(winner).round}"
  }

  clauses = Site.all.filter_map(site => {
    trend = ahead.trend(site)
    if trend == :dies_out { return none }
    "the {site.nickname} {course(trend)}"
  })

  if clauses.is_empty() { "the dancing dies out" } else { clauses.join(", and ") }
}

pub fn consequence(ahead: Forecast) -> Text {
  lead_in = if ahead.steps.size == 1 { "With that" } else { "Left alone after that" }
  "{lead_in}, {prospects(ahead)}."
}

// The caption of a chart that shows these censuses. It's about the winner if one is in sight, and
// otherwise about `own`.
pub fn about_peak(ahead: Forecast, censuses: [Census], own: Site) -> Text {
  // A win is never called a peak when the chart shows that site higher.
  claim before sum_of_cascades(site, peak, _) {
    not ahead.is_won_by(site) or every bar in censuses { bar.total(site) <= peak.total() }
  }

  if ahead.steps[0].outcome() is some(:nightfall) {
    return "Neither site's cascades carried the day."
  }

  site = Site.all.first_where(one => ahead.is_within_reach(one)) else own
  trend = ahead.trend(site)
  match trend {
    :climbs(top) =>
      "The {site.nickname} is still climbing in round {top.round}, with {top.total()}."
    :peaks(top)
      if ahead.is_within_reach(site) and censuses.any(bar => bar.total(site) > top.total()) =>
        "The {site.nickname} {course(:outlasts(top))}."
    :peaks(top) => sum_of_cascades(site, top, censuses)
    :fades(_) | :outlasts(_) => "The {site.nickname} {course(trend)}."
    :dies_out => "The {site.nickname} {course(trend)}. Each new dance starts one."
  }
}

fn sum_of_cascades(site: Site, peak: Reckoning, censuses: [Census]) -> Text {
  parts =
    censuses.filter(census => census.round == peak.round).flat_map(census => census.for_site(site))
  sum = parts.map(part => "{part.size}").join(" + ")
  if parts.size == 1 {
    "The {site.nickname}'s one cascade peaks at {sum} in round {peak.round}."
  } else {
    "The {site.nickname}'s cascades peak together in round {peak.round}: {sum} = {peak.total()}."
  }
}
