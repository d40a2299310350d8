// Whose turn it is, and what they can do.
import ../attention
import ../bee { Site }
import ../game { Game, Phase, last_round, quorum }
import ../hindsight
import ../session
import ../words
import ./ending { Ending }

fn headline(now: Game) -> Text {
  if now.outcome() is some(outcome) { return words.verdict(outcome) }
  if now.mover() is none and not session.is_playing { return "The swarm to respond" }
  site = now.mover() else return "The swarm responds…"
  if not session.chosen.rival.is_computer() or not session.is_playing {
    return "{site.title} to move"
  }

  if site == :oak { "Your move, for the {site.title}" } else { "Your rival is thinking…" }
}

pub view Turn() {
  live leader = session.now.leader()

  if session.shared is some(reading) {
    <p id="shared">
      <b>"This is a shared game."</b>
      if not reading.is_whole { " The rest of its moves couldn't be read." }
    </p>
  }
  if session.has_caught_up {
    <p id="caught-up" role="status">
      <b>"This page has caught up."</b>" Your game was changed in another tab or page."
    </p>
  }
  if not session.now.is_over() {
    <div class="round">
      <span id="round">"Round {session.now.round} of {last_round}"</span>
      <ol aria-label="This round's order">
        <Step phase={:lead} class={@leader.name}><Player site={@leader}/></Step>
        <Step phase={:follow} class={@leader.rival().name}><Player site={@leader.rival()}/></Step>
        <Step phase={:respond}>"Swarm"</Step>
      </ol>
    </div>
  }
  <p id="last-move" class="sr-only" role="status">
    {session.shown.moves().last().map(words.about_move) else ""}
  </p>
  <p id="headline" role="status">{headline(session.now)}</p>
  if session.now.outcome() is some(outcome) {
    <Ending outcome={outcome}/>
  } else {
    if hindsight.chance_shown is some(chance) {
      <p id="holding" role="status">
        <b>"The last chance."</b>" {words.about_holding(chance.holding)}"
      </p>
    }
    <p id="advice"><Advice/></p>
    if session.can_play_on {
      <div class="row">
        <button class="primary" on.click={session.play_on()}>"Play on from here"</button>
      </div>
    }
  }
}

view Advice() {
  if attention.previewed is some(id) and session.now.mover() is some(site) {
    <b id="deed">
      if attention.hinted == id { "Hint: " }
      "{words.deed(session.now, site, id)}."
    </b>
    " "
    <span id="outlook">{words.consequence(attention.outlook)}</span>
    if session.is_playing and attention.is_touching and attention.awaiting_tap == id {
      <b>" Tap her to go."</b>
    }
  } else if attention.subject is some(id) {
    {words.about_bee(session.now, id)}
    if session.is_persons_turn { " Your scout can't get to her this turn." }
  } else if not session.is_playing {
    "You're looking {if session.shared is none { "back" } else { "through it" }}, so nobody moves."
    <Invitation/>
  } else if session.shown.moves().last() is some(move) {
    {words.about_move(move)}
    <Invitation/>
  } else {
    "Send your scout to a lit bee to start a dance, or to silence a rival. Each bee's number is how many dancing neighbors recruit her. First to {quorum} dancers wins."
  }
}

view Invitation() {
  if session.is_persons_turn {
    " {words.pointing(attention.is_touching)} a lit bee to see what would follow."
  }
}

view Player(site: Site) {
  if session.chosen.rival.is_computer() {
    if site == :oak { "You" } else { "Rival" }
  } else {
    <span class="epithet">{site.title.replace(site.nickname, "")}</span>
    {site.nickname}
  }
}

view Step(phase: Phase, children: view(), ...li) {
  <li aria-current={if session.now.phase == phase { "step" } else { "false" }} ...>
    children()
  </li>
}
