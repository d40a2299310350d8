import ./deal
import ./fixtures { chain_game, random_story, run_of }
import ./setup { Rival }

test "even a careless scout takes a win" (seed: u8) {
  near = chain_game(run_of(2, 17, :dancing(:oak, 1)), oak_scout: 3)
  expect choose(near, Skill { depth: 1, shortlist: 5 }, seed: seed) == 1
}

test "she keeps a tiring dancer going, when that's what the quorum needs" {
  // Bees 9 and 26 are about to join these sixteen, but bee 16 is about to tire.
  bees = run_of(10, 16, :dancing(:oak, 2)) + run_of(16, 1, :dancing(:oak, 1))
  expect choose(chain_game(bees, oak_scout: 15), Skill { depth: 1 }, seed: each(0..5)) == 16
}

test "she silences the dancer at the head of a rival's winning cascade" {
  bees = run_of(26, 17, :dancing(:tower, 4))
  expect choose(chain_game(bees, oak_scout: 28), Skill { depth: each(1..=3) }) == 26
}

test "she starts a second cascade that will peak with the first" {
  // Alone, the fourteen grow to sixteen and then tire. Only bee 24 has room to spread both ways.
  bees = run_of(0, 14, :dancing(:oak, 3)) + run_of(21, 2, :resting) + run_of(19, 1, :resting)
  start = chain_game(bees, oak_scout: 22)
  expect not Forecast(start).is_within_reach(:oak)
  target = choose(start, Skill { depth: 1 }, seed: each(0..5)) else panic("it's her turn")
  expect target == 24 and Forecast(start.after(target)).is_within_reach(:oak)
}

test "the drowsy scout picks from her six best moves, and not just from the first few" (
  cluster: deal.Seed,
  picks: [u8; 3],
) {
  now = random_story(cluster, picks).now()
  (site, skill) = (now.mover() else return, Rival.drowsy.skill else panic("she's a computer"))
  scores = now.moves().map(target => appraise(now.after(target), site)).sorted().reversed()
  picked = Set.of(List.filled_by(120, seed => choose(now, skill, seed: seed)).filter_map(it => it))
  expect picked.size >= min(6, scores.size)
  for target in picked {
    expect appraise(now.after(target), site) >= scores[min(6, scores.size) - 1]
  }
}

fn plain_minimax(take position: Game, site: Site, depth: Int) -> Int {
  if depth == 0 { return appraise(position, site) }
  if position.phase == :respond { position.end_round() }
  scores = position.moves().map(target => plain_minimax(position.after(target), site, depth - 1))
  best = if position.mover() == site { scores.max() } else { scores.min() }
  best else appraise(position, site)
}

test "pruning doesn't change a score" {
  start = deal.new_game(each(1..=3)).after(13)
  expect search(start, :oak, 3, -win_score, win_score) == plain_minimax(start, :oak, 3)
}

// Plays six clusters from each side, and gives the first rival's wins less its losses.
fn margin(ours: Rival, theirs: Rival) -> Int {
  var lead = 0
  for seed in 1..=6 {
    for side in Site.all {
      var played = deal.new_game(seed)
      while not played.is_over() {
        player = if played.mover() == side { ours } else { theirs }
        skill = player.skill else panic("both are computers")
        if choose(played, skill, seed: seed + played.round) is some(target) {
          played = played.after(target)
        } else {
          played.end_round()
        }
      }

      if played.outcome() is some(:chosen(winner)) {
        lead += if winner == side { 1 } else { -1 }
      }
    }
  }

  lead
}

test "care beats carelessness, and foresight beats care" {
  set_time_limit(120s)
  expect margin(:keen, :drowsy) >= 4
  expect margin(:cunning, :keen) >= 4
}
