// The buttons that step through a game or copy its link, and the words for the moment that's on
// show.
import icons { Icon }
import ../session
import ../sharing
import ../words

pub view Moments() {
  live is_first = session.moment == 0
  live is_last = session.moment == session.last_moment

  <div class="moments" role="group" aria-label="The game's moments">
    <div class="steps">
      <button disabled={@is_first} on.click={session.show(0)}>
        <Icon name={icons.chevron_first}/>"First"
      </button>
      <button disabled={@is_first} on.click={session.show(session.moment - 1)}>
        <Icon name={icons.chevron_left}/>"Back"
      </button>
      <button disabled={@is_last} on.click={session.show(session.moment + 1)}>
        <Icon name={icons.chevron_right}/>"Forward"
      </button>
      <button disabled={@is_last} on.click={session.show(session.last_moment)}>
        <Icon name={icons.chevron_last}/>"Last"
      </button>
      <button on.click={sharing.copy_link()}><Icon name={icons.link}/>"Copy link"</button>
    </div>
    <p>
      <b id="moment" role="status">"Moment {session.moment + 1} of {session.last_moment + 1}"</b>
      " "
      <span id="cause">{words.about_moment(session.shown)}</span>
    </p>
    <div id="uncopied" role="status">
      if sharing.uncopied is some(address) {
        "The link couldn't be copied, so here it is: "
        <code id="link">{address}</code>
      }
    </div>
  </div>
}
