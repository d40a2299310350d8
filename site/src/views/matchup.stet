// Which cluster this is, and who has the Tower's scout.
import ../session
import ../words

pub view Matchup() {
  <div class="matchup">
    <p id="matchup" role="status">
      <b>"Cluster {session.chosen.seed}"</b>" against "<b>{words.opponent(session.chosen.rival)}</b>
    </p>
  </div>
}
