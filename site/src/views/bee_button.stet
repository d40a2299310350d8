// One bee on the board, for the mouse, a finger or the keyboard.
import ../attention
import ../cluster { BeeId }
import ../hindsight
import ../layout
import ../session
import ../words
import ./bee_art { TaggedBee }
import ./geometry { place_of }

pub view BeeButton(id: BeeId) {
  live is_choice = session.choices.has(id)
  live is_marked = hindsight.marked.has(id)
  live about = words.about_bee(session.now, id)
  live label = match session.now.mover() {
    some(site) if @is_choice => "{words.deed(session.now, site, id)}. {@about}"
    else => @about
  }

  <g
    id="bee-{id}"
    class="bee"
    class.choice={@is_choice}
    class.marked={@is_marked}
    class.hinted={attention.hinted == id}
    class.subject={attention.subject == id}
    style.translate="{place_of(id).x}px {place_of(id).y}px"
    style.--beat="{-(id * 370 % 1600)}ms"
    role="button"
    tabindex={if @is_choice { 0 } else { -1 }}
    aria-label={if @is_marked { "{@label} This move held out." } else { @label }}
    aria-disabled={not @is_choice}
    on.pointerenter={
      attention.set_touching(event.touch)
      attention.look_at(id)
    }
    on.pointermove={attention.look_at(id)}
    on.pointerleave={attention.look_away(id)}
    on.focus={if not attention.is_touching { attention.arrive_at(id) }}
    on.blur={attention.leave(id)}
    on.click={attention.press(id)}
    on.keydown={press_key(id, event)}
  >
    <path class="cell" d="M0 -48 L41 -24 V24 L0 48 L-41 24 V-24Z"/>
    <TaggedBee
      mood={session.now.swarm.moods[id]}
      threshold={session.now.cluster.bees[id].threshold}
    />
    if attention.previewed is not none { <Prospect id={id}/> }
  </g>
}

// She may have the focus already, and would then hear nothing of it.
pub fn focus_bee(id: BeeId) {
  attention.arrive_at(id)
  Window.focus("bee-{id}")
}

fn press_key(id: BeeId, event: KeyEvent) {
  // The arrows only look around.
  claim event.key == "Enter" or event.key == " " or session.play never called

  // A key only ever plays the bee whom the page was previewing.
  claim before session.play(played) { old attention.previewed == some(played) }

  match event.key {
    "Enter" | " " => if not event.repeat { attention.press_by_key(id) }
    "ArrowLeft" => focus_bee(layout.beside(id, -1))
    "ArrowRight" => focus_bee(layout.beside(id, 1))
    "ArrowUp" => focus_bee(layout.below(id, -1))
    "ArrowDown" => focus_bee(layout.below(id, 1))
    else => return
  }

  event.prevent_default()
}

// What the previewed move holds for this bee: a head butt, or a dance some rounds from now.
view Prospect(id: BeeId) {
  mood = session.now.swarm.moods[id]

  if mood is :dancing(site, _) {
    if not attention.outlook.steps[0].swarm.moods[id].supports(site) {
      <path class="cross" d="M-20 -20 L20 20 M20 -20 L-20 20"/>
    }
  }
  match attention.prospect(id) {
    some(:changed(step, site)) => <Badge step={step} class="prospect changed {site.name}"/>
    some(:same(step, site)) => <Badge step={step} class="prospect same {site.name}"/>
    some(:averted(step, site)) => <Badge step={step} class="averted {site.name}"/>
    none => {}
  }
}

view Badge(step: Int, ...g) {
  <g style.--step="{step}" ...>
    <circle class="halo" r="33"/>
    if step > 0 {
      // Scouts stand in the gaps at her sides, so this goes on her tail.
      <rect x="-15.5" y="15" width="31" height="21" rx="10.5"/>
      <text y="31">"+{step}"</text>
    }
  </g>
}
