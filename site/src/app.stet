import ./attention
import ./bee { Site }
import ./session
import ./views/board { Board }
import ./views/chart { Chart }
import ./views/new_game { NewGame }
import ./views/tally { Tally }
import ./views/thoughts { Thoughts }
import ./views/turn { Turn }

var is_choosing = false

view Page() {
  <main>
    <header>
      <h1>"The Swarm Makes Up Its Mind"</h1>
      <button disabled={not session.is_persons_turn} on.click={attention.ask_for_hint()}>
        "Hint"
      </button>
      <button disabled={not session.can_undo} on.click={session.undo()}>"Undo"</button>
      <button on.click={@is_choosing = true}>"New game"</button>
    </header>
    <div class="scene"><Board/></div>
    <aside>
      <section aria-label="The turn"><Turn/></section>
      <section aria-label="Head counts">
        for site in Site.all { <Tally site={site}/> }
      </section>
      <section class="chart" aria-label="Cascades"><Chart/></section>
      if session.chosen.rival.is_computer() and not session.now.is_over() {
        <section aria-label="Your rival"><Thoughts/></section>
      }
    </aside>
    if @is_choosing { <NewGame on.close={@is_choosing = false}/> }
  </main>
}
