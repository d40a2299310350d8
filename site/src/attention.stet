// The bee that the player is looking at, and what would follow from going to her.
import ./cluster { BeeId }
import ./forecast { Forecast, Prospect }
import ./game { Game }
import ./planner { Skill }
import ./session { Occasion }

const hint_skill = Skill { depth: 2 }

// A hint only holds in the position for which it was given.
data Hint { position: Game, occasion: Occasion, target: BeeId }

// A finger never looks away, so its choice only holds on the occasion when it was made.
data Tap { occasion: Occasion, target: BeeId }

// A key's choice outlasts the focus, but only for the occasion on which the focus left her.
data Reach { target: BeeId, left_on: Occasion? = none }

var hint: Hint? = none
var tap: Tap? = none
var reach: Reach? = none

// The bee who's under the mouse, which may only be because the page has moved.
var pointed: BeeId? = none

// Where in the window the mouse last moved to.
var mouse: (F64, F64)? = none

// A finger can't hover, so its first tap previews a move and its second plays it.
pub var is_touching = false

live tapped: BeeId? = if @tap?.occasion == session.occasion { @tap?.target } else { none }

live reached: BeeId? = match @reach?.left_on {
  some(occasion) if occasion != session.occasion => none
  else => @reach?.target
}

pub live subject: BeeId? = @tapped else @reached else @pointed

// It's none unless a person may send a scout to this bee right now.
fn as_choice(id: BeeId) -> BeeId? { session.choices.first_where(choice => choice == id) }

pub live hinted: BeeId? = if @hint is some(given) and given.position == session.now {
  as_choice(given.target)
} else {
  none
}

pub live previewed: BeeId? = match @subject {
  some(id) => as_choice(id)
  none => @hinted
}

// The page only offers a move that a person could make now.
tested claim if @hinted is some(id) { session.choices.has(id) }
tested claim if @previewed is some(id) { session.choices.has(id) }

// The bee to whom a tap would go. Asking for a hint counts as a first tap on her.
pub live awaiting_tap: BeeId? = if (@tapped else @pointed) is none
    and @hint?.occasion == session.occasion {
  @hinted
} else {
  @tapped
}

pub live outlook =
  Forecast(if @previewed is some(id) { session.now.after(id) } else { session.now })

live left_alone = Forecast(session.now)

// What the previewed move holds for a bee who isn't dancing now.
pub fn prospect(id: BeeId) -> Prospect? {
  if @previewed is none or session.now.swarm.moods[id] is :dancing(_, _) { return none }
  @outlook.prospect(@left_alone, id)
}

pub fn set_touching(is_finger: Bool) {
  claim identical(session.history, old session.history)

  @is_touching = is_finger
}

pub fn look_at(id: BeeId) {
  claim identical(session.history, old session.history)

  if @is_touching { return }
  @pointed = id
  @tap = none
}

pub fn look_away(id: BeeId) {
  claim identical(session.history, old session.history)

  if @pointed == id { @pointed = none }
}

// A browser may report a move when it's only the page that has scrolled or changed.
pub fn move_mouse(x: F64, y: F64) {
  claim identical(session.history, old session.history)

  if @mouse != (x, y) { @reach = none }
  @mouse = (x, y)
}

// A key or the focus has come to this bee.
pub fn arrive_at(id: BeeId) {
  claim identical(session.history, old session.history)

  @reach = Reach { target: id }
  @tap = none
}

pub fn leave(id: BeeId) {
  claim identical(session.history, old session.history)

  if @reached == id { @reach = Reach { target: id, left_on: session.occasion } }
}

// Enter or Space, on the bee who has the focus.
pub fn press_by_key(id: BeeId) {
  // It goes to her exactly when she's the one previewed, and otherwise leaves the game as it was.
  claim session.play.calls.size == Int(old @previewed == some(id))
  claim before session.play(played) { played == id and old @previewed == some(played) }
  claim old @previewed == some(id) or identical(session.history, old session.history)

  was_previewed = @previewed == id
  arrive_at(id)
  if was_previewed { session.play(id) }
}

// A click or a tap.
pub fn press(id: BeeId) {
  spec occasion = old session.occasion
  spec was_tapped = old @tap == some(Tap { occasion, target: id })
  spec was_hinted = old @hint is some(given) and given.occasion == occasion and given.target == id

  // A finger's first tap on a bee since the game last changed only chooses her.
  claim if old @is_touching and not was_tapped and not was_hinted {
    identical(session.history, old session.history) and @tap == some(Tap { occasion, target: id })
  }

  // A second tap goes to her, as a click does at once.
  claim if was_tapped or not old @is_touching { session.play(id) called }

  // No press makes two moves, or goes to any bee but the one who was pressed.
  claim session.play.calls.size <= 1
  claim before session.play(played) { played == id }

  if @is_touching and @awaiting_tap != id {
    @tap = Tap { occasion: session.occasion, target: id }
    @reach = none
    @pointed = none
    return
  }

  @reach = none
  session.play(id)
}

// Returns the hinted bee, if there's a hint to give.
pub fn ask_for_hint() -> BeeId? {
  claim identical(session.history, old session.history)
  claim (result is not none) == old session.is_persons_turn
  claim if result is some(id) { @hint?.target == id }

  // It's the search's best move, looking two moves ahead.
  claim if result is some(id) { planner.choose returned some(id) }
  claim before planner.choose(position, skill, _) {
    position == old session.now and skill.depth == 2 and skill.shortlist == 1
  }

  if not session.is_persons_turn { return none }
  target = try planner.choose(session.now, hint_skill)
  @hint = Hint { position: session.now, occasion: session.occasion, target }
  @tap = none
  @reach = none
  @pointed = none
  target
}
