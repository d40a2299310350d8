// A game's moves in its address, as in "Acacia-Borage".
import ./saved { Saved }
import ./setup { Setup }
import ./story { Story }
import ./words

// A game as far as its moves were legal, and whether that was all of them.
pub data Reading { story: Story, is_whole: Bool }

pub fn spell(told: Story) -> Text {
  told.moves().map(move => words.name_of(move.target)).join("-")
}

// The end of a game's link.
pub fn query(chosen: Setup, told: Story) -> Text {
  "?cluster={chosen.seed}&rival={chosen.rival.name}&moves={spell(told)}"
}

pub fn read(chosen: Setup, moves: Str) -> Reading {
  var targets = List<Int>()
  for name in moves.split('-') { targets.push(words.bee_named(name) else break) }
  story = Saved { setup: chosen, targets }.resume(chosen)
  Reading { story, is_whole: spell(story) == moves }
}
