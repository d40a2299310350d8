// The game that's on the page.
import router
import widgets/dialog
import ./cluster { BeeId }
import ./deal { Seed }
import ./kept
import ./link { Reading }
import ./planner
import ./setup { Rival, Setup }
import ./story { Story }
import ./words

// Each step is left on show for this long, so that people can follow it.
const beat = 800ms

pub var chosen = setup_in_address() else kept.latest() else surprise(:drowsy)

// The game that came in the address, until it's made the player's own or another is started.
pub var shared = shared_in_address()

// What was stored for this game when the page last loaded or saved it. That's not the game on the
// page if the browser wouldn't keep a change.
var last_stored = kept.stored(@chosen)

pub var history = @shared?.story else @last_stored.resume(@chosen)

// The earlier moment that's on show, counting from 0. It's none at the game's last moment.
var looking_back: Size? = none

// One showing of a position. Undo, looking back, catching up, a change of rival or a new game can
// bring a position back, but never an occasion.
pub type Occasion { rewinds: Int, moments: Size }

var rewinds = 0

// When the page last took in a change that was made elsewhere, unless a person has moved since.
var caught_up: Occasion? = none

pub var is_choosing_rival = false

pub live occasion = Occasion { rewinds: @rewinds, moments: @history.moments.size }
pub live has_caught_up = @caught_up?.rewinds == @rewinds

// The game as far as the moment that's on show. The page draws this, and not the whole history.
pub live shown = if @looking_back is some(earlier) { @history.up_to(earlier) } else { @history }
pub live now = @shown.now()
pub live moment = @shown.moments.size - 1
pub live last_moment = @history.moments.size - 1

// Otherwise the game is only being looked at, and waits.
pub live is_playing = @looking_back is none and @shared is none

pub live is_persons_turn = @chosen.rival.awaits_person(@now)
pub live can_undo = @is_playing and @history.last_choice(@chosen.rival) is not none
pub live can_play_on = not @is_playing and @is_persons_turn
pub live can_change_rival = @is_playing and not @now.is_over()

// The bees to whom a person could send a scout, at the moment that's on show.
pub live choices: List<BeeId> = if @is_persons_turn { @now.moves() } else { [] }

// Starting a cluster replaces its kept game, so this is one that has none, unless they all do.
pub fn surprise(rival: Rival) -> Setup {
  first = Random.below(deal.seed_count)
  for step in 0..deal.seed_count {
    drawn = Setup { seed: 1 + (first + step) % deal.seed_count, rival }
    if not kept.has(drawn) { return drawn }
  }

  Setup { seed: 1 + first, rival }
}

fn setup_in_address() -> Setup? {
  number = try router.query("cluster")?.to_int()
  rival = Rival.from_name(router.query("rival") else "") else :drowsy
  Setup { seed: try Seed.of(number), rival }
}

fn shared_in_address() -> Reading? { link.read(try setup_in_address(), try router.query("moves")) }

fn show_in_address() {
  router.replace("?cluster={@chosen.seed}&rival={@chosen.rival.name}")
}

// Otherwise a reload would follow whichever game another tab had changed since.
task name_the_opened_game {
  if setup_in_address() is none { show_in_address() }
}

// Whether another page has changed the kept game since this one loaded or saved it.
fn is_out_of_date() -> Bool {
  @shared is none and kept.has(@chosen) and kept.stored(@chosen) != @last_stored
}

// Shows the kept game if the page's is out of date, and returns whether it was. Whatever was about
// to be done to the old game is then dropped. It replays the kept moves, so its callers' claims
// about `Story.play` are for a page that's up to date.
fn catch_up() -> Bool {
  claim result == (is_out_of_date returned true)
  claim never uses Storage.set

  if not is_out_of_date() { return false }
  @last_stored = kept.stored(@chosen)
  @history = @last_stored.resume(@chosen)
  @looking_back = none
  @rewinds += 1
  @caught_up = @occasion
  set_choosing_rival(@is_choosing_rival)
  true
}

// A hidden page stays behind, or its computer would move in a game that's being played elsewhere.
task catch_up_when_seen {
  loop {
    // A page that the Back button brings back, or that was frozen, has missed the "storage" events.
    await Window.wait_for(["storage", "pageshow", "visibilitychange", "focus"])
    if Window.is_visible() { _ = catch_up() }
  }
}

fn save() {
  // Nothing is kept while looking back, or through a shared game.
  proved require @looking_back is none and @shared is none
  claim before kept.keep(setup, story) { setup == old @chosen and story == old @history }
  claim kept.keep called

  kept.keep(@chosen, @history)
  @last_stored = kept.stored(@chosen)
}

// Makes this the game that's being played, and keeps it.
fn take_up(take next: Setup, take story: Story) {
  claim save called
  claim before kept.keep(setup, kept_story) { setup == next and kept_story == story }

  @history = story
  @shared = none
  @looking_back = none
  @rewinds += 1
  @chosen = next
  save()
  show_in_address()
}

pub action start(take next: Setup) {
  skip if running

  claim loses_kept_move returned true or save called

  fresh = Story(deal.new_game(next.seed))
  if loses_kept_move(next, fresh) {
    is_agreed = await dialog.confirm(
      "Replace your kept game?",
      detail: "You already have a game on cluster {next.seed} against {words.opponent(next.rival)}. All of its moves would be lost.",
      accept: "Replace it",
      decline: "Keep my game",
      is_destructive: true,
    )
    if not is_agreed { return }
  }

  take_up(next, fresh)
}

// Drops the moves after the moment that's on show, and resumes there.
pub fn play_on() {
  if @can_play_on { make_own(@shown) }
}

pub fn replay() { make_own(@history.up_to(0)) }

// Plays this game in place of the one on the page, on the same cluster and against the same rival.
action make_own(take story: Story) {
  skip if running

  if catch_up() { return }
  setup = @chosen
  if loses_kept_move(setup, story) {
    is_agreed = await dialog.confirm(
      "Replace your own game?",
      detail: "You have a game on this cluster against this rival. Some or all of its moves would be lost.",
      accept: "Replace it",
      decline: "Keep my game",
      is_destructive: true,
    )
    if not is_agreed { return }
  }

  resume(setup, story)
}

// It's apart from `start` so that app.stet can claim when it's called.
fn resume(take setup: Setup, take story: Story) { take_up(setup, story) }

// Whether this game would cost the player a move that's kept for the setup, unless she has that
// game in front of her. It's read afresh, since another tab may have changed it.
fn loses_kept_move(setup: Setup, story: Story) -> Bool {
  is_on_page = @shared is none and setup == @chosen and not is_out_of_date()
  not is_on_page and not story.carries_on(kept.open(setup))
}

pub fn set_choosing_rival(is_open: Bool) {
  claim identical(@history, old @history) and @chosen == old @chosen

  @is_choosing_rival = is_open and @can_change_rival
}

// Only one game is kept for each cluster and rival, so this asks before it replaces hers.
pub action change_rival(rival: Rival) {
  skip if running

  @is_choosing_rival = false
  if catch_up() { return }
  if loses_kept_move(Setup { seed: @chosen.seed, rival }, @history) {
    is_agreed = await dialog.confirm(
      "Replace your other game?",
      detail: "You already have a game on this cluster against {words.opponent(rival)}. This one would take its place, and some or all of its moves would be lost.",
      accept: "Replace it",
      decline: "Keep both as they are",
      is_destructive: true,
    )
    if not is_agreed or catch_up() { return }
  }

  go_on_against(rival)
}

// Makes the game on the page this rival's, and keeps it as hers.
fn go_on_against(rival: Rival) {
  claim before hand_over(given) { given == rival }
  claim hand_over called and (save called) == (hand_over returned true)
  claim before kept.keep(setup, story) {
    story == old @history and setup.seed == old @chosen.seed and setup.rival == rival
  }

  if not hand_over(rival) { return }
  save()
  show_in_address()
}

// Gives the Tower's scout to another rival. It uses no port, so that the vars can be claimed.
fn hand_over(rival: Rival) -> Bool {
  spec is_in_play =
    old @looking_back is none and old @shared is none and old @history.now().outcome() is none

  // No moment is added, dropped or altered, and the same one stays on show.
  claim identical(@history, old @history) and @looking_back == old @looking_back
  claim @chosen.seed == old @chosen.seed and identical(@shared, old @shared)

  // She takes over exactly when she's another rival, and the game is being played.
  claim result == (is_in_play and rival != old @chosen.rival)
  claim @chosen.rival == if result { rival } else { old @chosen.rival }

  if rival == @chosen.rival or not @can_change_rival { return false }
  @chosen.rival = rival
  @rewinds += 1
  true
}

// Shows one of the game's moments, if it has that one.
pub fn show(wanted: Int) {
  claim identical(@history, old @history) and @chosen == old @chosen and save never called
  claim if 0 <= wanted < @history.moments.size { @now == @history.moments[wanted] }

  if wanted == @moment or not (0 <= wanted <= @last_moment) { return }
  @looking_back = if wanted == @last_moment { none } else { wanted }
  @rewinds += 1
}

pub fn play(target: BeeId) {
  spec rival = old @chosen.rival

  // A person only moves her own scout, once, and to the bee that she chose.
  claim before Story.play(story, played) {
    is_out_of_date returned true or (rival.awaits_person(story.now()) and played == target)
  }

  claim is_out_of_date returned true
    or Story.play.calls.size == Int(old @is_playing and rival.awaits_person(old @history.now()))
  claim is_out_of_date returned true or (save called) == (Story.play returned true)
  claim before save() { is_out_of_date returned false }
  claim old @is_playing or identical(@history, old @history)

  if not @is_playing or not @is_persons_turn or catch_up() { return }
  if not @history.play(target) { return }
  @caught_up = none
  save()
}

pub fn undo() {
  claim before Story.take_back(_, rival) { rival == old @chosen.rival }
  claim (save called) == (old @can_undo and not (is_out_of_date returned true))
  claim before save() { is_out_of_date returned false }
  claim old @is_playing or identical(@history, old @history)

  if not @can_undo or catch_up() { return }
  @history.take_back(@chosen.rival)
  @rewinds += 1
  save()
}

task take_other_turns {
  // A beat is too short for choosing a rival or answering a question, so the game waits for that.
  run while @is_playing
    and not @is_persons_turn
    and not @now.is_over()
    and not (@is_choosing_rival or change_rival.running or start.running)
  restart on @now, @caught_up

  // The page that changed the game may still be open beside this one, and needs up to two beats to
  // make the computer's next move. This one only takes over if that doesn't come.
  await sleep(if @caught_up == @occasion { beat * 3 } else { beat })
  if @history.awaits_swarm() { move_swarm() } else { move_rival() }
}

fn move_swarm() {
  claim old @is_playing or identical(@history, old @history)

  if @is_playing { @history.respond() }
}

fn move_rival() {
  // The computer never moves for a person.
  claim before Story.play(story, _) {
    is_out_of_date returned true
      or (story.now().mover() is some(:tower) and old @chosen.rival != :friend)
  }

  // On its own turn, it makes the move that the search chose, at the chosen rival's strength.
  claim before planner.choose(position, skill, _) {
    position == old @history.now() and some(skill) == old @chosen.rival.skill
  }

  claim before Story.play(_, target) {
    is_out_of_date returned true or planner.choose returned some(target)
  }

  claim if old @is_playing
      and old @history.now().mover() is some(:tower)
      and old @chosen.rival != :friend {
    is_out_of_date returned true or Story.play returned true
  }

  claim is_out_of_date returned true or (save called) == (Story.play returned true)
  claim before save() { is_out_of_date returned false }
  claim old @is_playing or identical(@history, old @history)

  if @is_persons_turn or not @is_playing or catch_up() { return }
  skill = @chosen.rival.skill else return
  target = planner.choose(@now, skill, seed: @chosen.seed * @now.round) else return
  if @history.play(target) { save() }
}
