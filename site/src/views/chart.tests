import test_tabs { css }
import ../playing { bee, open_for_two, play_out, text_of }

with test_tabs

test "the chart has the rounds that were played, and then the forecast" {
  tab = open_for_two()
  play_out(tab, [21, 20])
  expect text_of(tab, ".column .round") == "1 | 2 | 3 | 4 | 5 | 6"
  expect text_of(tab, ".forecast .round") == "2 | 3 | 4 | 5 | 6"

  // Bee 21 recruits both her easy neighbors at once. From bee 20, the same chain takes two rounds.
  expect text_of(tab, ".bar.oak .total") == "3 | 3 | 3 | 2"
  expect text_of(tab, ".bar.tower .total") == "2 | 3 | 3 | 2 | 1"

  // Three bees are 3/16 of the 85 units from the lane's edge, at 99, up to the quorum's line.
  first = css(".column:not(.forecast) .oak rect")
  expect tab.attribute(first, "height") == "15.9375" and tab.attribute(first, "y") == "83.0625"
  expect tab.attribute(css(".quorum.oak"), "y1") == "14"
}

test "a previewed dance is stacked on the cascade that's already running" {
  tab = open_for_two()
  play_out(tab, [28, 20, 20])
  expect text_of(tab, "#peak") == "The Oak's one cascade peaks at 3 in round 2."

  // Bee 34 recruits 39, and the two of them then recruit 35.
  tab.hover(bee(34))
  expect text_of(tab, ".current .oak .total") == "5" and tab.count(css(".current .oak rect")) == 2
  expect text_of(tab, "#peak") == "The Oak's cascades peak together in round 3: 3 + 3 = 6."
}
