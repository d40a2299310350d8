// The last turn at which a game's loser could have held out.
import ./bee { Site }
import ./cluster { BeeId, bee_count }
import ./game { Game, Outcome, last_round }
import ./story { Story }

const turns_searched = 3

// At this moment, counting from 0, the loser had `moves` moves, and `holding` are those that held
// out.
pub data Chance { moment: Size, round: Int, moves: Size, holding: List<BeeId> }

// Whether the site can be sure of the swarm by the end of a round, whatever its rival does.
spec fn can_win_by(position: Game, site: Site, round: Int) -> Bool {
  decreases 3 * (last_round + 2 - position.round) - Int(position.phase)

  if position.outcome() is some(outcome) { return outcome == Outcome.chosen(site) }
  if position.round > round { return false }
  mover = position.mover() else return can_win_by(responded(position), site, round)
  if mover == site {
    any target in 0..bee_count {
      position.is_legal(target) and can_win_by(position.after(target), site, round)
    }
  } else {
    every target in 0..bee_count {
      if position.is_legal(target) { can_win_by(position.after(target), site, round) }
    }
  }
}

spec fn responded(position: Game) -> Game {
  var next = position
  next.end_round()
  next
}

// Whether the loser could have gone to this bee at this moment, and then kept the winner from
// winning by the end of the round in which the game was won.
spec fn holds_out(told: Story, winner: Site, moment: Int, target: BeeId) -> Bool {
  require 0 <= moment < told.moments.size - 1

  (then, won_in) = (told.moments[moment], told.moments[told.moments.size - 2].round)
  then.mover() == some(winner.rival())
    and then.is_legal(target)
    and not can_win_by(then.after(target), winner, won_in)
}

// How many turns the site had after this moment.
spec fn turns_after(told: Story, site: Site, moment: Int) -> Int {
  require -1 <= moment < told.moments.size

  told.moments[moment + 1..].count(later => later.mover() == some(site))
}

// For a game that `winner` has won. It's none if the loser had no way out in her last three turns.
pub fn find(told: Story, winner: Site) -> Chance? {
  require told.moments.size >= 2 and told.now().outcome() == some(Outcome.chosen(winner))
  spec end = told.moments.size - 1

  // It's one of the loser's last three turns, and lists exactly the moves that held out, once each.
  claim if result is some(chance) {
    chance.moment < end
      and turns_after(told, winner.rival(), chance.moment) < 3
      and chance.round == told.moments[chance.moment].round
      and chance.moves == told.moments[chance.moment].moves().size
      and chance.holding.size >= 1
      and chance.holding.all_distinct(id => id)
      and every id in 0..bee_count {
        chance.holding.has(id) == holds_out(told, winner, chance.moment, id)
      }
  }

  // No later turn had such a move, and if there's no last chance, none of the last three had.
  claim every moment in 0..end {
    every id in 0..bee_count {
      if holds_out(told, winner, moment, id) {
        match result {
          some(chance) => moment <= chance.moment
          none => turns_after(told, winner.rival(), moment) >= 3
        }
      }
    }
  }

  // A win by the swarm's response belongs to the round that it ends.
  won_in = told.moments[told.moments.size - 2].round
  var turns = 0, memory = Memory {}
  for moment in reverse 0..told.moments.size - 1 {
    invariant turns == turns_after(told, winner.rival(), moment - 1) and turns < 3
    invariant every later in moment..end {
      every id in 0..bee_count { not holds_out(told, winner, later, id) }
    }

    then = told.moments[moment]
    if then.mover() != winner.rival() { continue }
    moves = then.moves()
    var holding = List<BeeId>()
    for at, target in moves {
      invariant every id in 0..bee_count {
        holding.has(id) == (moves[..at].has(id) and holds_out(told, winner, moment, id))
      }

      if not wins_by(then.after(target), winner, won_in, edit memory) { holding.push(target) }
    }

    if not holding.is_empty() {
      return Chance { moment, round: then.round, moves: moves.size, holding }
    }

    turns += 1
    if turns == turns_searched { break }
  }

  none
}

// When each move last settled a search, for each turn of the game. A move that settled one line of
// play usually settles the next, so it's tried first. That only affects the speed.
data Memory { clock: Int = 0, times: List<Int> = List.filled(2 * last_round * bee_count, 0) }

fn slot(position: Game, target: BeeId) -> Int {
  (2 * (position.round - 1) + Int(position.phase)) * bee_count + target
}

fn wins_by(take position: Game, site: Site, round: Int, edit memory: Memory) -> Bool {
  claim result == can_win_by(old position, site, round)

  if position.phase == :respond and position.round <= round { position.end_round() }
  if position.outcome() is some(outcome) { return outcome == :chosen(site) }
  if position.round > round { return false }

  prove position.mover() is not none
  prove can_win_by(old position, site, round) == can_win_by(position, site, round)

  // One move is enough, if it wins on the site's turn or holds out on its rival's.
  is_own_turn = position.mover() == site
  moves = position.moves().sorted_by(id => -memory.times[slot(position, id)])
  prove every id in 0..bee_count { moves.has(id) == position.is_legal(id) }
  for at, target in moves {
    invariant every i in 0..at {
      can_win_by(position.after(moves[i]), site, round) != is_own_turn
    }

    if wins_by(position.after(target), site, round, edit memory) == is_own_turn {
      memory.clock += 1
      memory.times[slot(position, target)] = memory.clock
      return is_own_turn
    }
  }

  prove every id in 0..bee_count {
    if position.is_legal(id) { can_win_by(position.after(id), site, round) != is_own_turn }
  }

  not is_own_turn
}
