import ./fixtures { chain_game, run_of }

test "a scout stays put or walks up to two links" {
  expect chain_game([], oak_scout: 10).moves() == [8, 9, 10, 11, 12]
}

test "a scout can't land on her rival, or walk past her" {
  expect chain_game([], oak_scout: 10, tower_scout: 11).moves() == [8, 9, 10]
  expect chain_game([], oak_scout: 10, tower_scout: 12).moves() == [8, 9, 10, 11]
}

test "the scouts take turns to lead, and wait while the swarm responds" {
  var game = chain_game([], threshold: 3), movers = List<Site>()
  for _ in 0..3 {
    while game.mover() is some(site) {
      movers.push(site)
      expect game.play(game.scout(site))
    }

    expect not game.play(0)
    game.end_round()
  }

  expect movers == [:oak, :tower, :tower, :oak, :oak, :tower]
}

test "a scout's own dance can complete the quorum, before anyone tires" {
  var game = chain_game(run_of(1, 17, :dancing(:oak, 1)))
  expect game.outcome() is none
  expect game.play(0)
  expect game.outcome() is some(:chosen(:oak))
  expect not game.play(42)
  game.end_round()
  expect game.swarm.head_count(:oak) == 18
}

test "when both sites reach the quorum together, the larger wins" {
  var game = chain_game(run_of(0, 17, :dancing(:oak, 4)) + run_of(23, 17, :dancing(:tower, 4)))
  game.end_round()
  expect (game.swarm.head_count(:oak), game.swarm.head_count(:tower)) == (18, 19)
  expect game.outcome() is some(:chosen(:tower))
}

test "a dead heat at the quorum plays on" {
  var game = chain_game(run_of(0, 17, :dancing(:oak, 4)) + run_of(26, 17, :dancing(:tower, 4)))
  game.end_round()
  expect (game.swarm.head_count(:oak), game.swarm.head_count(:tower)) == (18, 18)
  expect game.mover() is some(:tower)
}

test "night falls after round 24" {
  var game = chain_game([])
  for _ in 0..23 { game.end_round() }
  expect game.outcome() is none
  game.end_round()
  expect game.outcome() is some(:nightfall)
}
