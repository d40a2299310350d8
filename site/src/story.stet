// Everything that has happened in a game, one moment after another.
import ./bee { Site }
import ./cluster { BeeId }
import ./game { Game, is_move, is_response }
import ./setup { Rival }

pub data Move { site: Site, target: BeeId, is_stop: Bool }

// Whether one legal move, or the swarm's response to both scouts, leads from a moment to the next.
pub spec fn is_step(before: Game, after: Game) -> Bool {
  if before.mover() is some(site) {
    is_move(before, after.scout(site), after)
  } else {
    is_response(before, after)
  }
}

// There's a moment for the start, for each move, and for each of the swarm's responses.
pub type Story { pub readonly moments: List<Game> }
  claim @moments.size >= 1
  // No turn is ever skipped or taken twice, and nothing happens after the end.
  claim every i in 1..@moments.size { is_step(@moments[i - 1], @moments[i]) }

pub fn Story.new(take start: Game) -> Story {
  claim result.moments == [start]

  Story { moments: [start] }
}

pub fn Story.now(self) -> Game {
  claim @moments.last() == some(result)

  @moments[@moments.size - 1]
}

// The game as it stood at one of its moments, counting from 0.
pub fn Story.up_to(self, moment: Size) -> Story {
  require moment < @moments.size
  claim result.moments == @moments[..moment + 1]

  var earlier = self
  earlier.moments.truncate(moment + 1)
  earlier
}

pub fn Story.play(edit self, target: BeeId) -> Bool {
  claim result == (old self).now().is_legal(target)
  claim if not result { identical(self, old self) }
  claim if result {
    @moments == old @moments + [@now()] and is_move((old self).now(), target, @now())
  }

  var next = @now()
  if not next.play(target) { return false }
  @moments.push(next)
  true
}

pub fn Story.awaits_swarm(self) -> Bool { @now().phase == :respond and not @now().is_over() }

// Ends the round, if both scouts have moved.
pub fn Story.respond(edit self) {
  // No scout loses her turn.
  claim if (old self).now().mover() is not none { identical(self, old self) }
  claim if (old self).now().outcome() is not none { identical(self, old self) }

  // Otherwise the swarm does respond, just once.
  claim if (old self).now().mover() is none and (old self).now().outcome() is none {
    @moments == old @moments + [@now()] and is_response((old self).now(), @now())
  }

  if not @awaits_swarm() { return }
  var next = @now()
  next.end_round()
  @moments.push(next)
}

// The latest earlier moment at which a person had a move to make.
pub fn Story.last_choice(self, rival: Rival) -> Size? {
  @moments[..@moments.size - 1].find_last_where(moment => rival.awaits_person(moment))
}

pub fn Story.take_back(edit self, rival: Rival) {
  // Undo only forgets, and leaves a person with the move.
  claim @moments.size <= old @moments.size and @moments == (old @moments)[..@moments.size]
  claim identical(self, old self) or rival.awaits_person(@now())

  // It goes back if a person has had a move, and no further than the latest such moment.
  claim (@moments.size < old @moments.size)
    == any i in 0..old @moments.size - 1 { rival.awaits_person((old @moments)[i]) }
  claim every i in @moments.size..old @moments.size - 1 {
    not rival.awaits_person((old @moments)[i])
  }

  moment = @last_choice(rival) else return
  @moments.truncate(moment + 1)
}

// Whether this is the move between two moments. It's a stop signal if it cost the rival a dancer.
spec fn records(move: Move, before: Game, after: Game) -> Bool {
  before.mover() == some(move.site)
    and is_move(before, move.target, after)
    and move.is_stop
      == (before.swarm.moods[move.target] is :dancing(_, _)
        and after.swarm.moods[move.target] == :resting)
}

pub fn Story.moves(self) -> List<Move> {
  // Each turn is listed once, in order, since a game is saved as this list.
  spec turns = range_list(1, @moments.size).filter(i => @moments[i - 1].mover() is not none)
  claim result.size == turns.size
  claim every n, i in turns { records(result[n], @moments[i - 1], @moments[i]) }

  var moves = List<Move>()
  for i in 1..@moments.size {
    spec done = range_list(1, i).filter(at => @moments[at - 1].mover() is not none)

    invariant moves.size == done.size
    invariant every n, at in done { records(moves[n], @moments[at - 1], @moments[at]) }

    before = @moments[i - 1]
    site = before.mover() else continue
    target = @moments[i].scout(site)
    moves.push(Move { site, target, is_stop: before.swarm.moods[target].supports(site.rival()) })
  }

  moves
}

// Whether this game begins with every move of the other, so that none is lost in its place.
pub fn Story.carries_on(self, other: Story) -> Bool {
  spec ours = @moves()
  spec theirs = other.moves()
  claim result == (theirs.size <= ours.size and every n in 0..theirs.size { ours[n] == theirs[n] })

  (moves, earlier) = (@moves(), other.moves())
  earlier.size <= moves.size and moves[..earlier.size] == earlier
}
