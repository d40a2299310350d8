// There are few enough clusters to deal them all, where deal.tests only tries a sample.
import /site/src/cluster { BeeId, bee_count }
import /site/src/deal { seed_count }
import /site/src/game { Game }
import /site/src/layout { mirror }

fn is_fair(dealt: Game) -> Bool {
  for id, one in dealt.cluster.bees {
    twin = dealt.cluster.bees[mirror(id)]
    if one.threshold != twin.threshold { return false }
    if one.neighbors.map(mirror).sorted() != twin.neighbors.sorted() { return false }
  }

  dealt.scout(:tower) == mirror(dealt.scout(:oak))
}

fn can_recruit_everyone(dealt: Game) -> Bool {
  dealt.cluster.bees.all(one => one.threshold <= one.neighbors.size)
}

fn can_walk_everywhere(dealt: Game) -> Bool {
  var is_reached = List.filled_by(bee_count, id => id == dealt.scout(:oak))
  for _ in 0..bee_count {
    for id, one in dealt.cluster.bees {
      if one.neighbors.any(other => is_reached[other]) { is_reached[id] = true }
    }
  }

  not is_reached.has(false)
}

fn wins_alone(dealt: Game, target: BeeId) -> Bool {
  var played = dealt.after(target)
  while not played.is_over() { played.end_round() }
  played.outcome() is not some(:nightfall)
}

fn fault_in(dealt: Game) -> Str? {
  if not is_fair(dealt) { return "the two sides differ" }
  if not can_recruit_everyone(dealt) { return "a bee needs more neighbors than she has" }
  if not can_walk_everywhere(dealt) { return "a scout can't walk to every bee" }
  if dealt.moves().any(target => wins_alone(dealt, target)) { return "one dance wins by itself" }
  none
}

fn main() -> u8 {
  for seed in 1..=seed_count {
    fault = fault_in(deal.new_game(seed)) else continue
    Log.line("in cluster {seed}, {fault}")
    return 1
  }

  Console.print("All {seed_count} clusters are fair.")
  0
}
