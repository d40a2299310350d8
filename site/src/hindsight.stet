// The last chance in the game that's on the page. A worker finds it, since that can take seconds.
import worker
import ./bee { Site }
import ./cluster { BeeId }
import ./last_chance { Chance }
import ./session
import ./story { Story }

// It's unavailable if the browser couldn't start the worker.
pub type Finding = pending | unavailable | no_way_out | found(Chance)

// A finding only holds for the game that it's about.
data Answer { game: Story, finding: Finding }

var answer: Answer? = none

pub live finding: Finding = match @answer {
  some(given) if given.game == session.history => given.finding
  else => :pending
}

// The last chance, while its moment is the one on show.
pub live chance_shown: Chance? = if @finding is :found(chance) and chance.moment == session.moment {
  chance
} else {
  none
}

pub live marked: List<BeeId> = @chance_shown?.holding else []

fn examine(game: Story, winner: Site) -> Finding {
  if last_chance.find(game, winner) is some(chance) { :found(chance) } else { :no_way_out }
}

task work_it_out {
  restart on session.history

  game = session.history
  some(:chosen(winner)) = game.now().outcome() else return
  worked_out = await worker.run(() => examine(game, winner)) else :unavailable
  @answer = Answer { game, finding: worked_out }
}
