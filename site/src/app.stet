// The page's frame, and the commands in its toolbar.
import icons { Icon }
import widgets/dialog
import widgets/shortcuts { Command }
import widgets/toasts
import ./attention
import ./bee { Site }
import ./kept
import ./saved { Saved }
import ./session
import ./story { Story }
import ./views/bee_button { BeeButton, focus_bee }
import ./views/board { Board }
import ./views/change_rival { ChangeRival }
import ./views/chart { Chart }
import ./views/help { Help }
import ./views/matchup { Matchup }
import ./views/moments { Moments }
import ./views/new_game { NewGame }
import ./views/tally { Tally }
import ./views/thoughts { Thoughts }
import ./views/turn { Turn }

// A person moves only by pressing a bee, and the game changes in no other way than these. Each
// function that's listed has claims of its own, apart from those that start or resume a game.
claim never uses session.play except [attention.press, attention.press_by_key]
claim never uses attention.press except [BeeButton]
claim never uses attention.press_by_key except [BeeButton]
claim never uses Story.play except [session.play, session.move_rival, Saved.resume]
claim never uses Story.respond except [session.move_swarm, Saved.resume]
claim never uses Story.take_back except [session.undo]
claim never uses Story.new except [session.start, Saved.resume]
claim never uses session.take_up except [session.start, session.resume]
claim never uses session.resume except [session.make_own]
claim never uses session.make_own except [session.play_on, session.replay]

// Nothing is written to the browser but the game on the page, and only when it changes.
claim never uses Storage.set except [kept.keep]
claim never uses kept.keep except [session.save]

claim never uses session.save except [
  session.take_up,
  session.play,
  session.undo,
  session.move_rival,
  session.go_on_against,
]

// A game that was already on the page is only stored once it's found to be up to date. A move and
// an Undo claim that for themselves.
claim before session.resume(_, _) { session.is_out_of_date returned false }
claim before session.go_on_against(_) { session.is_out_of_date returned false }

// No new or shared game takes the place of a kept move unless the player agrees.
claim before session.take_up(setup, story) {
  session.loses_kept_move(setup, story) returned false or dialog.confirm returned true
}

// Nor does a game whose rival is changed.
claim never uses session.hand_over except [session.go_on_against]

claim before session.go_on_against(_) {
  session.loses_kept_move returned false or dialog.confirm returned true
}

type Action = hint | undo | first | back | forward | last | change_rival | new_game | help
type Popup = new_game | help

live commands: List<Command<Action>> = [
  Command { id: Action.hint, label: "Hint", keys: "h" },
  Command { id: Action.undo, label: "Undo", keys: "u" },
  Command { id: Action.first, label: "First moment", keys: "home" },
  Command { id: Action.back, label: "Back a moment", keys: "," },
  Command { id: Action.forward, label: "Forward a moment", keys: "." },
  Command { id: Action.last, label: "Last moment", keys: "end" },
  Command { id: Action.change_rival, label: "Change rival", keys: "r" },
  Command { id: Action.new_game, label: "New game", keys: "n" },
  Command { id: Action.help, label: "How to play", keys: "?" },
]

var popup: Popup? = none
var listener = shortcuts.Listener()

fn run(chosen: Action) {
  claim chosen == :undo or identical(session.history, old session.history)

  match chosen {
    :hint => _ = attention.ask_for_hint()
    :undo => session.undo()
    :first => session.show(0)
    :back => session.show(session.moment - 1)
    :forward => session.show(session.moment + 1)
    :last => session.show(session.last_moment)
    :change_rival => session.set_choosing_rival(true)
    :new_game => @popup = :new_game
    :help => @popup = :help
  }
}

// The focus follows a hint that a key asked for, so that Enter then takes it.
fn run_by_key(chosen: Action) {
  claim if chosen == :hint { attention.ask_for_hint called and run never called }
  claim after attention.ask_for_hint() returned some(id) { focus_bee(id) called }
  claim before focus_bee(id) { attention.ask_for_hint returned some(id) }

  if chosen != :hint { run(chosen) } else if attention.ask_for_hint() is some(id) { focus_bee(id) }
}

view Page() {
  <main
    on.keydown={
      attention.set_touching(false)
      if @listener.press(event, @commands) is some(chosen) { run_by_key(chosen) }
    }
    on.pointerdown={attention.set_touching(event.touch)}
    on.pointermove={if not event.touch { attention.move_mouse(event.client_x, event.client_y) }}
  >
    <header>
      <h1>"The Swarm Makes Up Its Mind"</h1>
      <Toolbar/>
    </header>
    <div class="scene"><Board/><Matchup/></div>
    <Moments/>
    <aside>
      <section aria-label="The turn"><Turn/></section>
      <section aria-label="Head counts">
        for site in Site.all { <Tally site={site}/> }
      </section>
      if session.chosen.rival.is_computer() and not session.now.is_over() {
        <section aria-label="Your rival"><Thoughts/></section>
      }
      <section class="chart" aria-label="Cascades"><Chart/></section>
    </aside>
    if session.is_choosing_rival { <ChangeRival/> }
    if @popup is some(:new_game) { <NewGame on.close={@popup = none}/> }
    if @popup is some(:help) {
      <Help on.close={@popup = none}><shortcuts.Sheet commands={@commands}/></Help>
    }
    <dialog.ConfirmDialog/>
    <toasts.ToastList/>
  </main>
}

view Toolbar() {
  <div class="tools">
    // A press by Enter or Space has a click count of 0.
    <button
      disabled={not session.is_persons_turn}
      on.click={if event.click_count == 0 { run_by_key(:hint) } else { run(:hint) }}
    >
      <Icon name={icons.lightbulb}/>"Hint"
    </button>
    <button disabled={not session.can_undo} on.click={run(:undo)}>
      <Icon name={icons.undo_2}/>"Undo"
    </button>
    <button on.click={run(:new_game)}><Icon name={icons.hexagon}/>"New game"</button>
    <button on.click={run(:help)}><Icon name={icons.book_open}/>"How to play"</button>
  </div>
}
