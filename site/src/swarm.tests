import ./fixtures { chain, swarm_of }

test "a dance travels one link a round, at the same speed in both directions" {
  later = swarm_of([(5, :dancing(:oak, 4))]).next(chain())
  expect later == swarm_of([(4, :dancing(:oak, 4)), (5, :dancing(:oak, 3)), (6, :dancing(:oak, 4))])
}

test "a dancer still recruits in the round in which she tires" {
  later = swarm_of([(0, :dancing(:tower, 1))]).next(chain())
  expect later == swarm_of([(0, :resting), (1, :dancing(:tower, 4))])
}

test "the bee between two rivals stays undecided, whichever comes first" {
  for site in Site.all {
    later = swarm_of([(0, :dancing(site, 4)), (2, :dancing(site.rival(), 2))]).next(chain())
    expect later.moods[1] == :undecided
  }
}

test "two dancers recruit a stubborn bee that neither could alone" {
  later = swarm_of([(3, :dancing(:oak, 4)), (5, :dancing(:oak, 4))]).next(chain(threshold: 2))
  expect later.moods[4] == :dancing(:oak, 4)
  expect later.head_count(:oak) == 3
}

test "linking two bees again doesn't double their pressure" {
  var line = chain(threshold: 2)
  line.link(1, 0)
  expect swarm_of([(0, :dancing(:oak, 4))]).next(line).head_count(:oak) == 1
  expect line.links().size == 42
}
