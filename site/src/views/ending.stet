// The final count, and what to play next.
import ../bee { Site }
import ../game { Outcome, last_round }
import ../hindsight
import ../session
import ../setup { Rival }
import ../words

table step_up(rival: Rival) -> Rival? {
  :drowsy => :keen
  :keen   => :cunning
  else    => none
}

pub view Ending(outcome: Outcome) {
  match outcome {
    :nightfall => <p id="final">"Neither site won in {last_round} rounds, so it's a draw."</p>
    :chosen(site) => {
      (won, lost) = (session.now.swarm.head_count(site), session.now.swarm.head_count(site.rival()))
      <p id="final">"{won} bees danced for it, and {lost} for the {site.rival().title}."</p>
      <LastChance loser={site.rival()}/>
    }
  }
  <div class="row">
    if outcome == :chosen(:oak) and step_up(session.chosen.rival) is some(harder) {
      <button class="primary" on.click={start_fresh(harder)}>"Face the {harder.name} scout"</button>
    } else {
      <button class="primary" on.click={start_fresh(session.chosen.rival)}>"Another swarm"</button>
    }
    <button on.click={session.replay()}>"Replay this one"</button>
  </div>
}

view LastChance(loser: Site) {
  <div class="hindsight">
    <p id="last-chance" role="status">
      match hindsight.finding {
        :pending => "Looking for the {loser.nickname}'s last chance…"
        :unavailable => "The {loser.nickname}'s last chance couldn't be worked out. Reload to try again."
        :no_way_out => "The {loser.nickname} had no way out in its last three turns."
        :found(chance) => "{words.about_chance(loser, chance)}"
      }
    </p>
    if hindsight.finding is :found(chance) {
      <button on.click={session.show(chance.moment)}>"Show me"</button>
    }
  </div>
}

fn start_fresh(rival: Rival) { session.start(session.surprise(rival)) }
