// Small networks and swarms, whose futures can be worked out by hand.
import ./bee { Mood, Threshold }
import ./cluster { BeeId, Cluster, bee_count }
import ./deal { Seed }
import ./game { Game }
import ./story { Story }
import ./swarm { Swarm }

// Every bee in one line, each linked to the next.
pub fn chain(threshold: Threshold = 1) -> Cluster {
  var line = Cluster(threshold)
  for id in 1..bee_count { line.link(id - 1, id) }
  line
}

// The bees that aren't listed are undecided.
pub fn swarm_of(moods: [(Int, Mood)]) -> Swarm {
  var made = Swarm.undecided()
  for (id, mood) in moods { made.moods[id] = mood }
  made
}

// A run of bees who are all in the same mood.
pub fn run_of(first: Int, count: Int, mood: Mood) -> List<(Int, Mood)> {
  List.filled_by(count, i => (first + i, mood))
}

// A game on a chain, with a scout at each end unless they're placed.
pub fn chain_game(
  moods: [(Int, Mood)],
  threshold: Threshold = 1,
  oak_scout: BeeId = 0,
  tower_scout: BeeId = 42,
) -> Game {
  Game(chain(threshold: threshold), swarm_of(moods), oak_scout, tower_scout)
}

// A game on a dealt cluster, in which each pick chooses among the legal moves.
pub fn random_story(seed: Seed, picks: [u8]) -> Story {
  var played = Story(deal.new_game(seed))
  for pick in picks {
    moves = played.now().moves()
    if moves.is_empty() { break }
    expect played.play(moves[Int(pick) % moves.size])
    played.respond()
  }

  played
}
