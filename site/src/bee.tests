const calm = Pressure { oak: 0, tower: 0 }

test "a bee is recruited at her threshold, and not below it" {
  expect Mood.undecided.next(2, Pressure { oak: 1, tower: 0 }) == :undecided
  expect Mood.undecided.next(2, Pressure { oak: 2, tower: 1 }) == :dancing(:oak, 4)
  expect Mood.undecided.next(1, Pressure { oak: 2, tower: 3 }) == :dancing(:tower, 4)
}

test "the two sides' dancers don't add up to meet a threshold" {
  expect Mood.undecided.next(3, Pressure { oak: 2, tower: 1 }) == :undecided
}

test "a bee who's pressed equally stays undecided" {
  expect Mood.undecided.next(1, Pressure { oak: 3, tower: 3 }) == :undecided
}

test "a recruit dances for four rounds, rests for one, and then listens again" {
  var mood = Mood.undecided.visited_by(:oak), seen = List<Mood>()
  for _ in 0..5 {
    mood = mood.next(1, calm)
    seen.push(mood)
  }

  expect seen == [:dancing(:oak, 3), :dancing(:oak, 2), :dancing(:oak, 1), :resting, :undecided]
}

test "a scout refreshes her own dancer, silences a rival's, and can't wake a resting bee" {
  expect Mood.dancing(:oak, 1).visited_by(:oak) == :dancing(:oak, 4)
  expect Mood.dancing(:tower, 4).visited_by(:oak) == :resting
  expect Mood.resting.visited_by(:oak) == :resting
}
