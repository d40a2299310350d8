import ./deal
import ./fixtures { chain, chain_game, random_story, run_of, swarm_of }

test "the rival counts who'll tire before she says that the quorum is within reach" {
  fresh = chain_game(run_of(10, 16, :dancing(:tower, 2)))
  expect rival_remark(Forecast(fresh)) == "The quorum is within reach. I'll have it in round 1!"
  weary = chain_game(run_of(10, 16, :dancing(:tower, 2)) + run_of(15, 3, :dancing(:tower, 1)))
  expect rival_remark(Forecast(weary)) == "Too many will tire. I'll be 3 short in round 1."
}

test "the rival notices when she's losing, or level" {
  ours = run_of(0, 17, :dancing(:oak, 2))
  expect rival_remark(Forecast(chain_game(ours))).starts_with("You'll have the quorum in round 1")
  level = chain_game(ours + run_of(26, 17, :dancing(:tower, 2)))
  expect rival_remark(Forecast(level)) == "Round 1 will be a dead heat."
}

test "the rival's shortfall, and her rival's win, are given in the right round" {
  // Her one dancer recruits a bee a round along the chain, and only tires in round 4.
  lone = chain_game([(42, :dancing(:tower, 4))])
  expect rival_remark(Forecast(lone)) == "As things stand, I'll still be 14 short in round 3."
  threat = chain_game(run_of(10, 12, :dancing(:oak, 4)))
  expect rival_remark(Forecast(threat)) == "You'll have the quorum in round 3, unless I butt in."
  expect rival_remark(Forecast(chain_game([])))
    == "Wait until they hear about my lovely dry belfry."
}

test "a bee says who's pressing her" {
  torn = chain_game([(0, :dancing(:oak, 4)), (2, :dancing(:tower, 4))])
  expect about_bee(torn, 1) == "Aster needs 1 dancing neighbor. She's torn, with 1 for each site."
  expect about_bee(torn, 3) == "Basil needs 1 dancing neighbor. She has 1 for the Tower."
  expect about_bee(chain_game([(0, :dancing(:oak, 4))], threshold: 2), 1)
    == "Aster needs 2 dancing neighbors. She has 1 for the Oak."

  var forked = chain()
  forked.link(1, 3)
  swayed = Game(
    forked,
    swarm_of(run_of(0, 1, :dancing(:oak, 4)) + run_of(2, 2, :dancing(:tower, 4))),
    0,
    42,
  )
  expect about_bee(swayed, 1).ends_with("She has 1 for the Oak and 2 for the Tower.")
}

test "a dance for a resting bee is said to be in vain" {
  now = chain_game([(1, :resting)])
  expect deed(now, :oak, 1) == "Dance in vain for Aster, who's resting"
  expect about_bee(now, 1) == "Aster is resting, and ignores every dance this round."
}

test about_move {
  Move { site: :oak, target: 0, is_stop: false }   => "The Oak's scout danced for Acacia."
  Move { site: :tower, target: 42, is_stop: true } => "The Tower's scout silenced Zinnia."
}

test "a cascade that's still growing at the horizon isn't said to peak" {
  // Four bees are dancing at a time, until the cascade passes the fork at bee 4.
  var forked = chain()
  forked.link(4, 20)
  ahead = Forecast(Game(forked, swarm_of([(0, :dancing(:oak, 4))]), 0, 42))
  expect consequence(ahead) == "Left alone after that, the Oak climbs to 5 by round 5."
  expect about_peak(ahead, cascades.follow(ahead.steps), :oak)
    == "The Oak is still climbing in round 5, with 5."
}

test "a win by a scout's own dance is summed up in the round of that dance" {
  near = chain_game(run_of(1, 17, :dancing(:oak, 4)))
  won = near.after(0)
  expect about_peak(Forecast(won), cascades.follow([near, won]), :oak)
    == "The Oak's cascades peak together in round 1: 17 + 1 = 18."
  expect consequence(Forecast(won)) == "With that, the Oak wins the swarm at once."
}

test "a site that wins a dead heat by losing fewer dancers isn't said to peak" {
  // Both have 19, and each recruits one. Two of the Oak's tire, and three of the Tower's.
  oak = run_of(0, 2, :dancing(:oak, 1)) + run_of(2, 17, :dancing(:oak, 2))
  tower = run_of(24, 16, :dancing(:tower, 2)) + run_of(40, 3, :dancing(:tower, 1))
  ahead = Forecast(chain_game(oak + tower))
  expect about_peak(ahead, cascades.follow(ahead.steps), each(Site.oak, Site.tower))
    == "The Oak wins the swarm in round 1, with 18."
  expect consequence(ahead) == "Left alone after that, the Oak wins the swarm in round 1."
}

test "after a dead heat of any size, a win is a peak exactly when no bar of its site is higher" {
  // Nobody is recruited, so each site's count only falls as its dancers tire.
  (level, oak_tiring, tower_tiring) = (each(18..=21), each(0..=3), each(0..=3))
  var moods = run_of(0, level, :dancing(:oak, 3)) + run_of(22, level, :dancing(:tower, 3))
  moods += run_of(0, oak_tiring, :dancing(:oak, 2)) + run_of(22, tower_tiring, :dancing(:tower, 2))
  moments = Forecast(chain_game(moods, threshold: 3)).steps
  censuses = cascades.follow(moments)
  some(:chosen(winner)) = moments[moments.size - 1].outcome() else return
  count = level - min(oak_tiring, tower_tiring)
  for moment in moments {
    caption = about_peak(Forecast(moment), censuses, :oak)
    if count < level {
      expect caption == "The {winner.nickname} wins the swarm in round 2, with {count}."
    } else {
      expect caption == "The {winner.nickname}'s one cascade peaks at {count} in round 2."
    }
  }
}

test "a site whose dancers all tire at once has no cascade to come, and doesn't fade" {
  ahead = Forecast(chain_game(run_of(0, 3, :dancing(:oak, 1)), threshold: 2))
  expect about_peak(ahead, cascades.follow(ahead.steps), :oak)
    == "The Oak has no cascade to come. Each new dance starts one."
  expect consequence(ahead) == "Left alone after that, the dancing dies out."
}

test "a preview counts from just after its stop signal" {
  before = chain_game(run_of(0, 3, :dancing(:tower, 2)) + [(3, :dancing(:tower, 1))], threshold: 2)
  expect consequence(Forecast(before.after(0)))
    == "Left alone after that, the Tower fades from 3 to 0 by round 2."
}

// The words for a fading site, straight from the rule in README.md. It's none for any other site.
fn plain_fading(ahead: Forecast, site: Site) -> Text? {
  if ahead.steps.any(step => step.outcome() is some(:chosen(_))) { return none }
  now = ahead.steps[0].swarm.head_count(site)
  counts = ahead.steps[1..].map(step => step.swarm.head_count(site))
  if counts.any(count => count >= now) or counts.all(count => count == 0) { return none }
  lowest = try counts.min()
  round = ahead.steps[0].round + try counts.find(lowest)
  "{site.nickname} fades from {now} to {lowest} by round {round}"
}

test "a site is said to fade exactly when it's fading" (seed: deal.Seed, picks: [u8; 48]) {
  for moment in random_story(seed, picks).moments {
    ahead = Forecast(moment)
    (censuses, preview) = (cascades.follow(ahead.steps), consequence(ahead))
    for site in Site.all {
      caption = about_peak(ahead, censuses, site)
      if plain_fading(ahead, site) is some(fading) {
        expect caption == "The {fading}."
        expect preview.contains("the {fading},") or preview.ends_with("the {fading}.")
      } else {
        expect not caption.contains("fades") and not preview.contains("{site.nickname} fades")
      }
    }
  }
}

test "a caption's cascades add up to the forecast for its round" (
  seed: deal.Seed,
  picks: [u8; 48],
) {
  moments = random_story(seed, picks).moments
  for i, moment in moments {
    // The chart joins the past to a forecast from this moment, or from a previewed move.
    is_preview = moment.mover() is not none and i + 1 < moments.size and i % 2 == 0
    ahead = Forecast(if is_preview { moments[i + 1] } else { moment })
    censuses = cascades.follow(moments[..i + 1] + ahead.steps)
    expect censuses.map(census => census.round) == List.filled_by(censuses.size, n => n + 1)

    for own in Site.all {
      (_, some(rest)) =
        about_peak(ahead, censuses, own).cut_text(" together in round ") else continue
      numbers =
        rest.replace(":", "").replace(".", "").words().list().filter_map(word => word.to_int())
      (round, parts, total) = (numbers[0], numbers[1..numbers.size - 1], numbers[numbers.size - 1])
      site = if ahead.steps.any(step => step.outcome() == some(Outcome.chosen(own.rival()))) {
        own.rival()
      } else {
        own
      }

      then =
        ahead.steps.first_where(step => step.round > round) else ahead.steps[ahead.steps.size - 1]
      expect parts.size >= 2 and parts.sum() == total and total == then.swarm.head_count(site)
    }
  }
}
