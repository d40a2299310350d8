// The game that's on the page.
import ./cluster { BeeId }
import ./deal
import ./story { Story }

// Each step is left on show for this long, so that people can follow it.
const beat = 800ms

pub var history = Story(deal.new_game(1))

pub live now = @history.now()

// The bees to whom a person may send a scout right now.
pub live choices = @now.moves()

pub fn play(target: BeeId) {
  if @choices.has(target) { _ = @history.play(target) }
}

task let_swarm_respond {
  run while @history.awaits_swarm()

  await sleep(beat)
  @history.respond()
}
