// Whole games, checked against a plain model that's written straight from the rules.
import ./cluster { Cluster }
import ./deal

// In the model, a bee's side is 1 for the Oak, -1 for the Tower, and 0 if she isn't dancing. She
// dances through round `until`, and rests for the round after.
data Plain { side: Int = 0, until: Int = -1 }

fn plain_visit(one: Plain, side: Int, round: Int) -> Plain {
  if one.side == -side { return Plain { side: 0, until: round - 1 } }
  if one.until == round - 1 { one } else { Plain { side, until: round + 3 } }
}

fn plain_response(bees: [Plain], network: Cluster, round: Int) -> List<Plain> {
  List.filled_by(bees.size, id => {
    one = bees[id]
    if one.until == round { return Plain { side: 0, until: round } }
    if one.until >= round - 1 { return one }
    sides = network.bees[id].neighbors.map(other => bees[other].side)
    louder = sides.sum().clamp(-1, 1)
    is_swayed = louder != 0 and sides.count(side => side == louder) >= network.bees[id].threshold
    if is_swayed { Plain { side: louder, until: round + 4 } } else { one }
  })
}

test "a game agrees with the plain model" (seed: deal.Seed, picks: [u8; 48]) {
  var played = Story(deal.new_game(seed)), bees = List.filled(43, Plain {})
  for turn, pick in picks {
    moves = played.now().moves()
    if moves.is_empty() { break }
    (target, round) = (moves[Int(pick) % moves.size], turn / 2 + 1)
    expect played.play(target)
    bees[target] = plain_visit(bees[target], [1, -1, -1, 1][turn % 4], round)
    if turn % 2 == 1 and not played.now().is_over() {
      bees = plain_response(bees, played.now().cluster, round)
    }

    played.respond()
    sides =
      played.now().swarm.moods.map(mood => Int(mood.supports(:oak)) - Int(mood.supports(:tower)))
    expect sides == bees.map(one => one.side)
  }

  expect played.now().is_over()
}
