// The dialog in which the Tower's scout is handed to another rival.
import widgets/dialog
import ../session
import ../setup { Rival }
import ./new_game { blurb }

pub view ChangeRival() {
  <dialog.Dialog aria-labelledby="change-rival-title" on.close={session.set_choosing_rival(false)}>
    <h2 id="change-rival-title">"Who takes over the Bell Tower?"</h2>
    <p>"The game waits while you choose, and then goes on from where it is."</p>
    <div id="rivals" class="tower">
      for choice in Rival.all {
        has_tower = choice == session.chosen.rival
        <button
          aria-label={choice.title}
          aria-describedby="about-{choice.name}"
          aria-pressed={has_tower}
          autofocus={has_tower}
          on.click={session.change_rival(choice)}
        >
          <b>{choice.title}</b>
          if has_tower { <span>"Has the Tower now"</span> }
          <small id="about-{choice.name}">{blurb(choice)}</small>
        </button>
      }
    </div>
    <footer><button on.click={session.set_choosing_rival(false)}>"Cancel"</button></footer>
  </dialog.Dialog>
}
