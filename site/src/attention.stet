// The bee that the player is looking at, and what would follow from going to her.
import ./cluster { BeeId }
import ./forecast { Forecast }
import ./game { Game }
import ./planner { Skill }
import ./session

const hint_skill = Skill { depth: 2 }

// A hint only holds in the position for which it was given.
data Hint { position: Game, target: BeeId }

var hint: Hint? = none

pub var subject: BeeId? = none

// A finger can't hover, so its first tap previews a move and its second plays it.
pub var is_touching = false

pub live hinted: BeeId? = if @hint is some(given) and given.position == session.now {
  given.target
} else {
  none
}

pub live previewed: BeeId? = match @subject {
  some(id) => session.choices.first_where(choice => choice == id)
  none => @hinted
}

pub live outlook =
  Forecast(if @previewed is some(id) { session.now.after(id) } else { session.now })

pub fn set_touching(is_finger: Bool) { @is_touching = is_finger }

pub fn look_at(id: BeeId) {
  if not @is_touching { @subject = id }
}

pub fn look_away(id: BeeId) {
  if not @is_touching and @subject == id { @subject = none }
}

pub fn press(id: BeeId) {
  if @is_touching and @previewed != id {
    @subject = id
    return
  }

  if @is_touching { @subject = none }
  session.play(id)
}

pub fn ask_for_hint() {
  if not session.is_persons_turn { return }
  target = planner.choose(session.now, hint_skill) else return
  @hint = Hint { position: session.now, target }
  @subject = none
}
