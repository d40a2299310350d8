// A game is saved as its moves. Playing them again can only lead to a legal position, whatever
// has been done to the browser's storage.
import json { Json }
import ./cluster { BeeId }
import ./deal
import ./setup { Setup }
import ./story { Story }

// A target may be any number, so that a bad one doesn't make the moves before it unreadable.
pub data Saved { setup: Setup? = none, targets: List<Int> = [] }
pub Saved is Json

pub fn Saved.from(chosen: Setup, history: Story) -> Saved {
  Saved { setup: chosen, targets: history.moves().map(move => move.target) }
}

// Picks up the saved game if it's the chosen one, and otherwise starts that afresh.
pub fn Saved.resume(self, chosen: Setup) -> Story {
  claim result.moments[0] == deal.new_game(chosen.seed)
  claim @setup == some(chosen) or result.moments.size == 1

  var history = Story(deal.new_game(chosen.seed))
  if @setup != chosen { return history }
  for target in @targets {
    id = BeeId.of(target) else break
    if not history.play(id) { break }
    history.respond()
  }

  history
}
