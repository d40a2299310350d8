import test_tabs { css }
import ../playing { oak_victory, open_for_two, play_out, text_of }

with test_tabs

test "the swarm flies to the winner, and the same cluster can be played again" {
  tab = open_for_two()
  thresholds = text_of(tab, ".bee .threshold")
  play_out(tab, oak_victory)
  expect text_of(tab, "#headline") == "The swarm flies to the Hollow Oak!"
  expect text_of(tab, "#final") == "18 bees danced for it, and 9 for the Bell Tower."
  expect tab.count(css(".bee .dancing.oak")) == 18 and tab.count(css("#flight.oak")) == 1
  expect text_of(tab, ".column:not(.forecast) .round") == "1 | 2 | 3 | 4 | 5"
  tab.click("Replay this one")
  expect text_of(tab, "#round") == "Round 1 of 24" and tab.count(css("#flight")) == 0
  expect text_of(tab, ".bee .threshold") == thresholds
}

test "a day without a quorum ends in a draw" {
  tab = open_for_two()
  for _ in 0..12 { play_out(tab, [6, 12, 12, 6]) }
  expect text_of(tab, "#headline") == "Night falls on an undecided swarm."
  expect tab.count(css(".column")) == 24 and tab.count(css(".choice, #flight")) == 0
  tab.click("Another swarm")
  expect text_of(tab, "#headline") == "Hollow Oak to move"
}
