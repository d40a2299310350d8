// Which cluster this is, and who has the Tower's scout.
import ../session
import ../words

pub view Matchup() {
  <div class="matchup">
    <p id="matchup" role="status">
      <b>"Cluster {session.chosen.seed}"</b>" against "<b>{words.opponent(session.chosen.rival)}</b>
    </p>
    <button disabled={not session.can_change_rival} on.click={session.set_choosing_rival(true)}>
      "Change rival"
    </button>
  </div>
}
