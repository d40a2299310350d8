// Copying the link of the game that's on the page.
import browser
import widgets/toasts
import ./link
import ./session

data Refusal { query: Text, address: Text }

var refusal: Refusal? = none

// It has all of the game's moves, whichever moment is on show.
live query = link.query(session.chosen, session.history)

// The link that the browser wouldn't copy, unless the game has changed since.
pub live uncopied: Text? = if @refusal?.query == @query { @refusal?.address } else { none }

pub action copy_link() {
  restart if running

  (wanted, address) = (@query, "{window.location.origin}{window.location.pathname}{@query}")
  if await Clipboard.write(address) {
    @refusal = none
    toasts.show("Link copied.", kind: :success, duration: 3s)
  } else {
    @refusal = Refusal { query: wanted, address }
  }
}
