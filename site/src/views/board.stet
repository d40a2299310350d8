// The cluster on its branch, with the two scouts.
import ../attention
import ../bee { Site }
import ../cluster { BeeId, bee_count }
import ../hindsight
import ../session
import ../swarm { Swarm }
import ../words
import ./bee_art { Flyer, Scout }
import ./bee_button { BeeButton }
import ./geometry { entrance_of, place_of, scene_height }
import ./scenery { Branch, Scenery }

// The viewBox is just wide enough for the cluster. A wider frame shows more of the scenery.
pub view Board() {
  live mover = session.now.mover() else Site.oak
  live winner: Site? = if session.now.outcome() is some(:chosen(site)) { site } else { none }
  live just_played: BeeId? = session.shown.moves().last()?.target
  live in_focus = [attention.previewed, attention.hinted, @just_played].filter_map(id => id)
  live named = Set.of(@in_focus + hindsight.marked).keys().sorted()

  <svg
    class="board {@mover.name}"
    class.departed={@winner is not none}
    viewBox="128 0 744 {scene_height}"
    role="group"
    aria-label="The cluster"
  >
    <Scenery round={session.now.round}/>
    <g class="huddle" aria-hidden="true">
      <path d="M290 52 Q500 68 710 54 Q712 90 756 110 V150 H244 V110 Q288 90 290 52"/>
      for id in 0..bee_count { <circle cx={place_of(id).x} cy={place_of(id).y} r="56"/> }
      for i, (a, b) in session.now.cluster.links() key i { <Link a={a} b={b}/> }
    </g>
    <Branch round={session.now.round}/>
    <g class="crowd">
      for id in 0..bee_count { <BeeButton id={id}/> }
      for site in Site.all { <WalkingScout site={site}/> }
      for id in @named { <NameTag id={id}/> }
    </g>
    if @winner is some(site) { <Flight site={site}/> }
  </svg>
}

// It's drawn over the bees and the scouts, where her badge would go, or just below if she has one.
view NameTag(id: BeeId) {
  live has_badge = attention.prospect(id)
      is some(:changed(step, _) | :same(step, _) | :averted(step, _))
    and step > 0
  live breadth = 16 + 9 * words.name_of(id).size

  <g
    class="name-tag"
    class.held-out={hindsight.marked.has(id)}
    transform="translate({place_of(id).x} {place_of(id).y + if @has_badge { 38 } else { 14 }})"
    aria-hidden="true"
  >
    <rect x={-F64(@breadth) / 2.0} width={@breadth} height="23" rx="6"/>
    <text y="17.5">{words.name_of(id)}</text>
  </g>
}

// The whole swarm streams to its new home. Each bee's x and y ease differently, so she flies a
// curve.
view Flight(site: Site) {
  <g id="flight" class={site.name} aria-hidden="true">
    <circle class="beacon" cx={entrance_of(site).x} cy={entrance_of(site).y} r="30"/>
    for id in 0..bee_count {
      (from, to) = (place_of(id), entrance_of(site))
      <g
        transform="translate({from.x} {from.y})"
        style.--across="{to.x - from.x}px"
        style.--down="{to.y - from.y}px"
        style.--delay="{900 + id * 17 % bee_count * 70}ms"
      >
        <g class="across"><g class="down"><Flyer site={site}/></g></g>
      </g>
    }
  </g>
}

// The site for which one bee is pressing another, if she is.
fn pressing(bees: Swarm, from: BeeId, to: BeeId) -> Site? {
  if bees.moods[to] == :undecided and bees.moods[from] is :dancing(site, _) { site } else { none }
}

view Link(a: BeeId, b: BeeId) {
  <line class="bond" x1={place_of(a).x} y1={place_of(a).y} x2={place_of(b).x} y2={place_of(b).y}/>
  for (from, to) in [(a, b), (b, a)] key from {
    site = pressing(session.now.swarm, from, to) else continue
    (start, end) = (place_of(from), place_of(to))
    <path class="urging {site.name}" d="M{start.x} {start.y} L{end.x} {end.y}"/>
  }
}

view WalkingScout(site: Site) {
  live perch = place_of(session.now.scout(site))
  live moves = session.shown.moves().filter(move => move.site == site)

  <g
    id="scout-{site.name}"
    class="walker {site.name}"
    style.translate="{@perch.x}px {@perch.y}px"
    aria-hidden="true"
  >
    // A new key for each move plays her animation again.
    <g key={@moves.size} class.butting={@moves.last()?.is_stop else false}>
      <g transform="translate(0 -36)"><Scout site={site}/></g>
      if @moves.last() is some(move) {
        <text class="cry" y="-70">
          if move.is_stop { "Beep!" } else { "Waggle!" }
        </text>
      }
    </g>
  </g>
}
