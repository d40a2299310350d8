import test_tabs { css }
import ../playing { oak_victory, open_for_two, open_saved, play_out, text_of }

with test_tabs

test "the swarm flies to the winner, and the same cluster can be played again" {
  tab = open_for_two()
  thresholds = text_of(tab, ".bee .threshold")
  play_out(tab, oak_victory)
  expect text_of(tab, "#headline") == "The swarm flies to the Hollow Oak!"
  expect text_of(tab, "#final") == "18 bees danced for it, and 9 for the Bell Tower."
  expect tab.count(css(".bee .dancing.oak")) == 18 and tab.count(css("#flight.oak")) == 1
  expect text_of(tab, ".column:not(.forecast) .round") == "1 | 2 | 3 | 4 | 5"
  expect tab.count(css(".tally .tiring")) == 0 and not tab.has_text(css("#tally-oak"), "this round")
  tab.click("Replay this one")
  expect text_of(tab, "#round") == "Round 1 of 24" and tab.count(css("#flight")) == 0
  expect text_of(tab, ".bee .threshold") == thresholds
}

test "a day without a quorum ends in a draw" {
  set_time_limit(120s)
  tab = open_for_two()
  for _ in 0..12 { play_out(tab, [6, 12, 12, 6]) }
  expect text_of(tab, "#headline") == "Night falls on an undecided swarm."
  expect tab.count(css(".column")) == 24 and tab.count(css(".choice, #flight")) == 0
  expect text_of(tab, "#peak") == "Neither site's cascades carried the day."
  expect tab.count(css("#last-chance")) == 0
  tab.click("Another swarm")
  expect text_of(tab, "#headline") == "Hollow Oak to move"
}

test "a win is followed by the next rival up, if there is one" {
  (rival, offer) = each(
    ("drowsy", "Face the keen scout"),
    ("keen", "Face the cunning scout"),
    ("cunning", "Another swarm"),
  )
  expect text_of(open_saved(1, rival, oak_victory), "aside .primary") == offer
}

test "the bees fly to the winner's door" {
  // Bee 0 is at (285, 148), and the Oak's door is at (200, 668).
  tab = open_saved(1, "friend", oak_victory)
  flight = tab.attribute(css(`#flight > g[transform="translate(285 148)"]`), "style") else ""
  expect flight.contains("-85px") and flight.contains("520px")
}
