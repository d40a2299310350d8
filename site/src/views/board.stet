// The cluster on its branch, with the two scouts.
import ../bee { Site }
import ../cluster { BeeId, bee_count }
import ../session
import ../swarm { Swarm }
import ./bee_art { Scout }
import ./bee_button { BeeButton }
import ./geometry { place_of, scene_height }
import ./scenery { Branch, Scenery }

// The viewBox is just wide enough for the cluster. A wider frame shows more of the scenery.
pub view Board() {
  live mover = session.now.mover() else Site.oak

  <svg
    class="board {@mover.name}"
    viewBox="128 0 744 {scene_height}"
    role="group"
    aria-label="The cluster"
  >
    <Scenery round={session.now.round}/>
    <g class="huddle" aria-hidden="true">
      <path d="M290 52 Q500 68 710 54 Q712 90 756 110 V150 H244 V110 Q288 90 290 52"/>
      for id in 0..bee_count { <circle cx={place_of(id).x} cy={place_of(id).y} r="56"/> }
      for i, (a, b) in session.now.cluster.links() key i { <Link a={a} b={b}/> }
    </g>
    <Branch round={session.now.round}/>
    for id in 0..bee_count { <BeeButton id={id}/> }
    for site in Site.all { <WalkingScout site={site}/> }
  </svg>
}

// The site for which one bee is pressing another, if she is.
fn pressing(bees: Swarm, from: BeeId, to: BeeId) -> Site? {
  if bees.moods[to] == :undecided and bees.moods[from] is :dancing(site, _) { site } else { none }
}

view Link(a: BeeId, b: BeeId) {
  <line class="bond" x1={place_of(a).x} y1={place_of(a).y} x2={place_of(b).x} y2={place_of(b).y}/>
  for (from, to) in [(a, b), (b, a)] key from {
    site = pressing(session.now.swarm, from, to) else continue
    (start, end) = (place_of(from), place_of(to))
    <path class="urging {site.name}" d="M{start.x} {start.y} L{end.x} {end.y}"/>
  }
}

view WalkingScout(site: Site) {
  live perch = place_of(session.now.scout(site))
  live moves = session.history.moves().filter(move => move.site == site)

  <g
    id="scout-{site.name}"
    class="walker {site.name}"
    style.translate="{@perch.x}px {@perch.y}px"
    aria-hidden="true"
  >
    // A new key for each move plays her animation again.
    <g key={@moves.size} class.butting={@moves.last()?.is_stop else false}>
      <g transform="translate({if site == :oak { -29 } else { 29 }} -27)"><Scout site={site}/></g>
      if @moves.last() is some(move) {
        <text class="cry" y="-50">
          if move.is_stop { "Beep!" } else { "Waggle!" }
        </text>
      }
    </g>
  </g>
}
