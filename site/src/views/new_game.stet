// The dialog in which a rival and a cluster are chosen.
import widgets/dialog
import ../deal { Seed, seed_count }
import ../session
import ../setup { Rival, Setup }

pub table blurb(rival: Rival) -> Str {
  :drowsy  => "Often misses her best move."
  :keen    => "Times her cascades, but doesn't expect your reply."
  :cunning => "Thinks three moves ahead."
  :friend  => "Take turns on this screen."
}

pub view NewGame(on.close) {
  var rival = session.chosen.rival
  var number = ""

  live seed: Seed? = Seed.of(@number.trim().to_int() else 0)
  live is_wrong = @seed is none and not @number.is_blank()

  fn start() {
    if @is_wrong { return }
    session.start(@seed.map(seed => Setup { seed, rival: @rival }) else session.surprise(@rival))
    on.close()
  }

  <dialog.Dialog aria-labelledby="new-game-title" on.close={on.close()}>
    <form on.submit={start()}>
      <h2 id="new-game-title">"A new swarm"</h2>
      <fieldset>
        <legend>"Who speaks for the Bell Tower?"</legend>
        for choice in Rival.all {
          <label>
            <input
              type="radio"
              name="rival"
              value={choice.name}
              checked={@rival == choice}
              on.change={@rival = choice}
            />
            <span><b>{choice.title}</b>" "<small>{blurb(choice)}</small></span>
          </label>
        }
      </fieldset>
      <label>
        "Cluster number"
        <input
          id="seed"
          inputmode="numeric"
          placeholder="Any"
          aria-invalid={@is_wrong}
          value={edit @number}
        />
        <small class.danger={@is_wrong}>
          if @is_wrong {
            "Choose from 1 to {seed_count}, or leave it blank."
          } else {
            "Leave it blank for a surprise. You're on cluster {session.chosen.seed} now."
          }
        </small>
      </label>
      <footer>
        <button type="button" on.click={on.close()}>"Cancel"</button>
        <button class="primary" disabled={@is_wrong}>"Start"</button>
      </footer>
    </form>
  </dialog.Dialog>
}
