import ./fixtures { chain_game, run_of }

test "seventeen dancers and a recruit on the way aren't enough, if two will tire" {
  ahead = Forecast(chain_game(run_of(0, 2, :dancing(:oak, 1)) + run_of(2, 15, :dancing(:oak, 2))))
  expect ahead.peak(:oak) == Reckoning { round: 1, dancing: 17, tiring: 2, joining: 1 }
  expect not ahead.is_within_reach(:oak)
}

test "twelve fresh dancers with room to spread are enough" {
  ahead = Forecast(chain_game(run_of(10, 12, :dancing(:tower, 4))))
  expect ahead.peak(:tower) == Reckoning { round: 3, dancing: 12, tiring: 0, joining: 6 }
  expect ahead.is_within_reach(:tower) and not ahead.is_within_reach(:oak)
}

test "two cascades reach a quorum together that neither would alone" {
  alone = Forecast(chain_game([(10, :dancing(:oak, 4))]))
  expect alone.peak(:oak) == Reckoning { round: 4, dancing: 1, tiring: 1, joining: 8 }
  together =
    Forecast(chain_game(run_of(10, 1, :dancing(:oak, 4)) + run_of(30, 5, :dancing(:oak, 4))))
  expect together.is_within_reach(:oak) and not alone.is_within_reach(:oak)
}

test "a quorum isn't within reach if the rival gets there first" {
  ahead =
    Forecast(chain_game(run_of(4, 12, :dancing(:oak, 4)) + run_of(24, 16, :dancing(:tower, 4))))
  expect ahead.is_within_reach(:tower) and not ahead.is_within_reach(:oak)
}

test "a forecast stops at nightfall" {
  var late = chain_game([])
  for _ in 0..22 { late.end_round() }
  expect Forecast(late).steps.map(step => step.round) == [23, 24, 25]
}

test "a move changes a bee's dance by its round or its site, or averts it, or leaves it the same" {
  // The Tower's dance at bee 10 spreads both ways, by a bee a round.
  now = chain_game([(10, :dancing(:tower, 4))], oak_scout: 12)
  (unmoved, danced, stopped) = (Forecast(now), Forecast(now.after(14)), Forecast(now.after(10)))
  expect danced.prospect(unmoved, 8) == :same(2, :tower)
  expect danced.prospect(unmoved, 13) == :changed(1, :oak)
  expect danced.prospect(unmoved, 19) == :changed(5, :oak)
  expect danced.prospect(unmoved, 30) is none
  expect stopped.prospect(unmoved, 8) == :averted(2, :tower)
}

test "a move that wins at once averts nobody's dance" {
  now = chain_game(run_of(1, 17, :dancing(:oak, 4)))
  expect Forecast(now).first_dance(18) == (1, :oak)
  expect Forecast(now.after(0)).prospect(Forecast(now), 18) is none
}
