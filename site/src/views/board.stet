// The cluster on its branch, with the two scouts.
import ../bee { Site }
import ../cluster { BeeId, bee_count }
import ../game { Game }
import ./bee_art { Scout, TaggedBee }
import ./geometry { place_of, scene_height }
import ./scenery { Branch, Scenery }

pub view Board(game: Game) {
  <svg class="board" viewBox="135 0 730 {scene_height}" role="group" aria-label="The cluster">
    <Scenery round={game.round}/>
    <g class="huddle" aria-hidden="true">
      <path d="M290 52 Q500 68 710 54 Q712 90 756 110 H244 Q288 90 290 52"/>
      for id in 0..bee_count { <circle cx={place_of(id).x} cy={place_of(id).y} r="56"/> }
      for i, (a, b) in game.cluster.links() key i { <Link a={a} b={b}/> }
    </g>
    <Branch round={game.round}/>
    for id in 0..bee_count {
      <g
        id="bee-{id}"
        class="bee"
        style.transform="translate({place_of(id).x}px, {place_of(id).y}px)"
      >
        <TaggedBee mood={game.swarm.moods[id]} threshold={game.cluster.bees[id].threshold}/>
      </g>
    }
    for site in Site.all {
      perch = place_of(game.scout(site))
      x = perch.x + if site == :oak { -30 } else { 30 }
      <g id="scout-{site.name}" class="walker" style.transform="translate({x}px, {perch.y - 28}px)">
        <Scout site={site}/>
      </g>
    }
  </svg>
}

view Link(a: BeeId, b: BeeId) {
  <line class="bond" x1={place_of(a).x} y1={place_of(a).y} x2={place_of(b).x} y2={place_of(b).y}/>
}
