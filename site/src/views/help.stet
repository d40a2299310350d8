// The rules, with a picture for each.
import widgets/dialog
import ../attention
import ../bee { Mood, Threshold, dance_rounds }
import ../game { last_round, quorum }
import ../words
import ./bee_art { Scout, TaggedBee }

// `children` is the list of keyboard shortcuts.
pub view Help(on.close, children: view()) {
  <dialog.Dialog class="help" aria-labelledby="help-title" on.close={on.close()}>
    <h2 id="help-title" tabindex="-1" autofocus>"How to sway a swarm"</h2>
    <p>
      "Honeybee scouts promote nest sites by dancing, and discourage rivals with little head butts. "
      <b>"The first site to have {quorum} bees dancing at once gets the swarm."</b>
      " That head count is the quorum."
    </p>
    <ul>
      <Rule
        title="Start a dance"
        moods={[:undecided, :dancing(:oak, 4), :undecided]}
        has_scout={true}
      >
        "Stay put or walk up to two links, but not past the other scout. The bee you pick starts dancing, or starts afresh if she's already yours."
      </Rule>
      <Rule
        title="Or silence a rival"
        moods={[:dancing(:tower, 3), :resting, :undecided]}
        has_scout={true}
      >
        "Pick one of the other site's dancers, and your scout gives her a stop signal. She quits at once, and rests for that round."
      </Rule>
      <Rule
        title="Dances spread"
        moods={[:dancing(:oak, 2), :dancing(:oak, 4), :dancing(:oak, 3)]}
        threshold={2}
      >
        "Once both scouts have moved, every bee responds at the same moment. Her number is how many neighbors dancing for one site will recruit her."
      </Rule>
      <Rule
        title="Ties persuade nobody"
        moods={[:dancing(:oak, 3), :undecided, :dancing(:tower, 3)]}
      >
        "A bee only joins the site that has more of her neighbors. If she's pressed equally, she stays undecided."
      </Rule>
      <Rule title="Dancers tire" moods={[:dancing(:oak, 2), :dancing(:oak, 1), :resting]}>
        "A dance lasts {dance_rounds} rounds, which her ring counts down. Then she rests for a round, and nobody can recruit her."
      </Rule>
      <li>
        <StackedCascades/>
        <h3>"Peak together"</h3>
        <p>
          "One dance is never enough, so time several cascades to add up. {words.pointing(attention.is_touching)} a lit bee for a preview, where +2 marks a bee who'd join in two rounds. It's bright if your move changes that, dim if she'd join anyway, and struck out if your move prevents it."
        </p>
      </li>
    </ul>
    <p>
      "The scouts take turns to go first, so you'll often move twice running. If both sites reach the quorum together, the larger wins, and a dead heat plays on. Night falls after round {last_round}, and that's a draw."
    </p>
    <ul class="topics">
      <li>
        <h3>"Change your rival"</h3>
        <p>
          "The top of the board names your cluster and your rival. While you're playing, “Change rival” hands the Tower's scout to another scout or a friend, and the game goes on as if she'd made all of the Tower's moves. If that would cost you moves of another game against her on this cluster, you're asked first."
        </p>
      </li>
      <li>
        <h3>"Look back"</h3>
        <p>
          "First, Back, Forward and Last step through the game's moments, while the game waits. You can preview and ask for hints there, but not move. “Play on from here” drops the later moves and resumes."
        </p>
      </li>
      <li>
        <h3>"Find the last chance"</h3>
        <p>
          "A move held out if, after it, the loser could have lasted through the round in which she lost. The ending gives the latest of her last three turns that had one, and “Show me” marks those bees in pink."
        </p>
      </li>
      <li>
        <h3>"Share a game"</h3>
        <p>
          "“Copy link” copies the game with all its moves. Whoever opens it can look through it, and make it their own with “Play on from here” or “Replay this one”."
        </p>
      </li>
    </ul>
    <details>
      <summary>"Keyboard"</summary>
      <p>"Tab to a lit bee, look around with the arrows, and go with Enter."</p>
      children()
    </details>
    <footer><button class="primary" on.click={on.close()}>"Back to the swarm"</button></footer>
  </dialog.Dialog>
}

// Shows three linked bees. The threshold and the scout are the middle one's.
view Rule(
  title: Str,
  moods: List<Mood>,
  threshold: Threshold = 1,
  has_scout: Bool = false,
  children: view(),
) {
  <li>
    <svg viewBox="-140 {if has_scout { -86 } else { -64 }} 280 128" aria-hidden="true">
      <path d="M-90 0 H90" stroke="#7d6146" stroke-width="4"/>
      for i, mood in moods key i {
        <g transform="translate({90 * (i - 1)} 0)">
          <TaggedBee mood={mood} threshold={if i == 1 { threshold } else { 1 }}/>
        </g>
      }
      if has_scout { <g transform="translate(0 -36)"><Scout site={:oak}/></g> }
    </svg>
    <h3>{title}</h3>
    <p>children()</p>
  </li>
}

view StackedCascades() {
  <svg viewBox="-140 -116 280 128" aria-hidden="true">
    for i, (older, newer) in [(12, 0), (28, 12), (46, 28), (50, 54), (30, 42), (10, 22)] key i {
      <rect x={36 * i - 106} y={-older} width="32" height={older} rx="3" fill="#c77f12"/>
      <rect
        x={36 * i - 106}
        y={-older - newer - 2}
        width="32"
        height={newer}
        rx="3"
        fill="#ffb627"
      />
    }
    <path d="M-124 -96 H124" stroke="#fff7e2" stroke-width="2" stroke-dasharray="5 5"/>
  </svg>
}
