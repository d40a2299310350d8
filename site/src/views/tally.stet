// Each site's head count, as a row of cells to fill.
import ../bee { Site }
import ../game { quorum }
import ../session

pub view Tally(site: Site) {
  live count = session.now.swarm.head_count(site)
  live tiring = if session.now.is_over() { 0 } else { session.now.swarm.tiring(site) }

  <div id="tally-{site.name}" class="tally {site.name}">
    <h2>{site.title}</h2>
    <small>
      if @tiring > 0 { "{@tiring.with_noun("tires", "tire")} this round" }
    </small>
    <p><b>"{@count}"</b>" of {quorum}"</p>
    <svg viewBox="0 0 {22 * quorum} 24" aria-hidden="true">
      for cell in 0..quorum {
        <path
          class.filled={cell < @count}
          class.tiring={@count - @tiring <= cell < @count}
          d="M{22 * cell + 11} 1 l9.5 5.5 v11 l-9.5 5.5 l-9.5 -5.5 v-11Z"
        />
      }
    </svg>
  </div>
}
