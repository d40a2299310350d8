// Copying the link of the game that's on the page.
import browser
import ./link
import ./session

pub data Attempt { query: Text, address: Text, is_copied: Bool }

var attempt: Attempt? = none

// It has all of the game's moves, whichever moment is on show.
live query = link.query(session.chosen, session.history)

// What came of the last try, unless the game has changed since.
pub live outcome: Attempt? = if @attempt?.query == @query { @attempt } else { none }

pub action copy_link() {
  restart if running

  (copied, address) = (@query, "{window.location.origin}{window.location.pathname}{@query}")
  is_copied = await Clipboard.write(address)
  @attempt = Attempt { query: copied, address, is_copied }
  if is_copied {
    await sleep(3s)
    @attempt = none
  }
}
