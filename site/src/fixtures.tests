// Small networks and swarms, whose futures can be worked out by hand.
import ./bee { Mood, Threshold }
import ./cluster { Cluster, bee_count }
import ./swarm { Swarm }

// Every bee in one line, each linked to the next.
pub fn chain(threshold: Threshold = 1) -> Cluster {
  var line = Cluster(_ => threshold)
  for id in 1..bee_count { line.link(id - 1, id) }
  line
}

// The bees that aren't listed are undecided.
pub fn swarm_of(moods: [(Int, Mood)]) -> Swarm {
  var made = Swarm.undecided()
  for (id, mood) in moods { made.moods[id] = mood }
  made
}
