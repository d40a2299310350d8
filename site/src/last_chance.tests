import random
import ./deal { Seed }
import ./fixtures { chain_game, run_of }
import ./playing { id_of }

fn played(take start: Game, targets: [Int]) -> Story {
  var told = Story(start)
  for target in targets {
    expect told.play(target)
    told.respond()
  }

  told
}

fn ids(names: Str) -> List<BeeId> { names.words().list().map(name => id_of(name)) }

fn on_cluster(seed: Seed, names: Str) -> Story {
  played(deal.new_game(seed), names.words().list().map(name => id_of(name)))
}

test "the last chance may be the loser's third turn from the end" {
  told = on_cluster(1, "Acacia Borage Dahlia Fennel Freesia Clover Camellia Laurel Sage Ivy")
  expect find(told, :oak)
    == Chance { moment: 7, round: 3, moves: 10, holding: ids("Crocus Ginger Hazel Laurel") }
}

test "the last chance may be the loser's last turn" {
  told = on_cluster(25, "Iris Ginger Olive Myrtle Mallow Ginger Cherry Rose")
  expect find(told, :tower) == Chance { moment: 10, round: 4, moves: 14, holding: ids("Fern") }
}

test "a loser may have had no way out in her last three turns" {
  set_time_limit(120s)
  moves = "Bramble Laurel Jasmine Camellia Ivy Quince Willow Poppy Poppy Sage Laurel"
  expect find(on_cluster(20, moves), :tower) is none
}

test "a move that wins first holds out" {
  // Each site is one short. The Oak's scout keeps a dancer going, where bee 0 would have won.
  bees = run_of(1, 17, :dancing(:oak, 4)) + run_of(24, 17, :dancing(:tower, 4))
  told = played(chain_game(bees, threshold: 3, oak_scout: 1), [1, 42])
  expect find(told, :tower) == Chance { moment: 0, round: 1, moves: 4, holding: [0] }
}

test "a loser who never had a turn had no way out" {
  expect find(played(chain_game(run_of(1, 17, :dancing(:oak, 4))), [0]), :oak) is none
}

// The ticket's words, from the loser's side, with the moves in their plain order.
fn can_hold_out(take position: Game, loser: Site, round: Int) -> Bool {
  if position.is_over() {
    return position.outcome() != some(Outcome.chosen(loser.rival()))
  }

  if position.round == round + 1 { return true }
  mover = position.mover() else {
    position.end_round()
    return can_hold_out(position, loser, round)
  }

  if mover == loser {
    position.moves().any(target => can_hold_out(position.after(target), loser, round))
  } else {
    position.moves().all(target => can_hold_out(position.after(target), loser, round))
  }
}

test "on a chain, the last chance is the one that a plain search finds" {
  set_time_limit(120s)

  // A chain has few moves, so the plain search can try them all.
  var rng = random.new(1), found = Set<Int>()
  for _ in 0..150 {
    bees = run_of(4, 6 + rng.below(6), :dancing(:oak, 4))
      + run_of(28, 6 + rng.below(6), :dancing(:tower, 4))
    var told = Story(chain_game(bees, oak_scout: rng.below(21), tower_scout: 21 + rng.below(22)))
    var won_in = 0
    while told.now().moves() is [_, ..] {
      won_in = told.now().round
      moves = told.now().moves()
      expect told.play(moves[rng.below(moves.size)])
      told.respond()
    }

    some(:chosen(winner)) = told.now().outcome() else continue
    var expected: Chance? = none, turns = 0
    for moment, then in reverse told.moments {
      if then.mover() != winner.rival() or turns == 3 or expected is not none { continue }
      turns += 1
      holding = then.moves().filter(id => can_hold_out(then.after(id), winner.rival(), won_in))
      if holding.is_empty() { continue }
      expected = Chance { moment, round: then.round, moves: then.moves().size, holding }
    }

    expect find(told, winner) == expected
    _ = found.add(if expected is none { 0 } else { turns })
  }

  // Each of the three turns was some game's last chance, and some game had none.
  expect found.size == 4
}
