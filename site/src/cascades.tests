import ./deal
import ./fixtures { chain_game, random_story, run_of }
import ./forecast { Forecast }
import ./story { Story }

test "each dance's recruits are counted as its own cascade" {
  var played = Story(chain_game([], oak_scout: 10))
  for target in [10, 42, 42, 12] {
    expect played.play(target)
    played.respond()
  }

  censuses = follow(played.moments + Forecast(played.now()).steps)
  expect censuses.map(census => census.round) == [1, 2, 3, 4, 5, 6, 7]
  expect censuses[..4].map(census => census.for_site(:oak).map(one => one.size))
    == [[3], [4, 2], [5, 3], [5, 4]]

  // Keeping bee 42 dancing in round 2 didn't start a new cascade.
  expect censuses[3].for_site(:tower) == [Cascade { site: :tower, began: 1, size: 5 }]
}

test "a win in the middle of a round is counted once" {
  near = chain_game(run_of(1, 17, :dancing(:oak, 1)))
  won = near.after(0)
  expect follow([near, won, won]).map(census => (census.round, census.total(:oak))) == [(1, 18)]
}

test "a bee who's recruited by two cascades joins the newer" {
  var played = Story(chain_game([], threshold: 2))
  for target in [0, 42, 42, 2] {
    expect played.play(target)
    played.respond()
  }

  expect follow(played.moments)[1].for_site(:oak).map(one => one.size) == [1, 2]
}

test "a cascade dates from a new dance by its own scout" (seed: deal.Seed, picks: [u8; 48]) {
  moments = random_story(seed, picks).moments
  var dances = List<(Site, Int)>()
  for i in 1..moments.size {
    site = moments[i - 1].mover() else continue
    if moments[i - 1].swarm.moods[moments[i].scout(site)] == :undecided {
      dances.push((site, moments[i].round))
    }
  }

  for census in follow(moments) {
    names = census.cascades.map(one => (one.site, one.began))
    expect names.all(name => dances.has(name) and name.1 <= census.round)
    expect Set.of(names).size == names.size
  }
}
