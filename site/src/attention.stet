// The bee that the player is looking at, and what would follow from going to her.
import ./cluster { BeeId }
import ./forecast { Forecast }
import ./session

pub var subject: BeeId? = none

// A finger can't hover, so its first tap previews a move and its second plays it.
pub var is_touching = false

pub live previewed: BeeId? = if @subject is some(id) and session.choices.has(id) {
  id
} else {
  none
}

pub live outlook =
  Forecast(if @previewed is some(id) { session.now.after(id) } else { session.now })

pub fn set_touching(is_finger: Bool) { @is_touching = is_finger }

pub fn look_at(id: BeeId) {
  if not @is_touching { @subject = id }
}

pub fn look_away(id: BeeId) {
  if not @is_touching and @subject == id { @subject = none }
}

pub fn press(id: BeeId) {
  if @is_touching and @subject != id {
    @subject = id
    return
  }

  if @is_touching { @subject = none }
  session.play(id)
}
