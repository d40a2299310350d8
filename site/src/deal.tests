test "both scouts face the same cluster, in mirror image" (seed: Seed) {
  dealt = new_game(seed)
  expect dealt.scout(:tower) == mirror(dealt.scout(:oak))
  for id, one in dealt.cluster.bees {
    twin = dealt.cluster.bees[mirror(id)]
    expect one.threshold == twin.threshold and one.threshold <= one.neighbors.size
    expect one.neighbors.map(mirror).sorted() == twin.neighbors.sorted()
    expect one.neighbors.all(
      other => are_touching(id, other) and dealt.cluster.are_linked(other, id)
    )
  }
}

fn expect_no_lone_win(seed: Seed) {
  dealt = new_game(seed)
  for target in dealt.moves() {
    var played = dealt.after(target)
    while not played.is_over() { played.end_round() }
    expect played.outcome() is some(:nightfall)
  }
}

test "a number always deals the same cluster, and the next number deals another" {
  expect new_game(7) == new_game(7)
  expect new_game(7) != new_game(8)
}

test "no opening dance wins by itself" (seed: Seed) { expect_no_lone_win(seed) }

test "cluster 204, where a slow cascade once won by itself, stays calm" { expect_no_lone_win(204) }
