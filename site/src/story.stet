// Everything that has happened in a game, one moment after another.
import ./bee { Site }
import ./cluster { BeeId }
import ./game { Game }
import ./setup { Rival }

pub data Move { site: Site, target: BeeId, is_stop: Bool }

// There's a moment for the start, for each move, and for each of the swarm's responses.
pub type Story { pub readonly moments: List<Game> }
  claim @moments.size >= 1

pub fn Story.new(take start: Game) -> Story { Story { moments: [start] } }

pub fn Story.now(self) -> Game { @moments[@moments.size - 1] }

pub fn Story.play(edit self, target: BeeId) -> Bool {
  claim result == (old self).now().is_legal(target)
  claim if not result { identical(self, old self) }

  var next = @now()
  if not next.play(target) { return false }
  @moments.push(next)
  true
}

pub fn Story.awaits_swarm(self) -> Bool { @now().phase == :respond and not @now().is_over() }

// Ends the round, if both scouts have moved.
pub fn Story.respond(edit self) {
  // No scout loses her turn.
  claim if (old self).now().mover() is not none { identical(self, old self) }

  if not @awaits_swarm() { return }
  var next = @now()
  next.end_round()
  @moments.push(next)
}

// The latest earlier moment at which a person had a move to make.
pub fn Story.last_choice(self, rival: Rival) -> Size? {
  @moments[..@moments.size - 1].find_last_where(moment => rival.awaits_person(moment))
}

pub fn Story.take_back(edit self, rival: Rival) {
  // Undo only forgets, and leaves a person with the move.
  claim @moments.size <= old @moments.size and @moments == (old @moments)[..@moments.size]
  claim identical(self, old self) or rival.awaits_person(@now())

  moment = @last_choice(rival) else return
  @moments.truncate(moment + 1)
}

pub fn Story.moves(self) -> List<Move> {
  var moves = List<Move>()
  for i in 1..@moments.size {
    before = @moments[i - 1]
    site = before.mover() else continue
    target = @moments[i].scout(site)
    moves.push(Move { site, target, is_stop: before.swarm.moods[target].supports(site.rival()) })
  }

  moves
}
