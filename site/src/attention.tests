import test_tabs { css, wait }
import ./playing { bee, bees_with, open_for_two, play_out, text_of }

with test_tabs

test "pointing at a bee shows who'd join and when, without playing" {
  tab = open_for_two()
  tab.hover(bee(13))
  expect bees_with(tab, " .prospect.oak") == [13, 21, 28]
  expect text_of(tab, ".prospect text") == "+1 | +2"
  expect text_of(tab, "#deed") == "Dance for Daisy."
  expect text_of(tab, "#outlook") == "Left alone after that, the Oak peaks at 3 in round 2."
  expect text_of(tab, ".tally b") == "0 | 0"
  tab.hover(bee(24))
  expect tab.count(css(".prospect")) == 0
  expect text_of(tab, "#advice")
    == "Jasmine needs 2 dancing neighbors. She has none. Your scout can't get to her this turn."
}

test "a stop signal is previewed with a cross" {
  tab = open_for_two()
  play_out(tab, [14, 19, 17, 15, 15, 18, 19])
  tab.hover(bee(17))
  expect bees_with(tab, " .cross") == [17]
}

test "a finger's first tap previews a move, and only a second on the same bee plays it" {
  tab = open_for_two()
  tab.tap(bee(13))
  tab.tap(bee(21))
  expect text_of(tab, "#deed") == "Dance for Holly." and text_of(tab, ".tally b") == "0 | 0"
  tab.tap(bee(21))
  expect bees_with(tab, " .dancing") == [21]
}

test "the arrows move among the bees, and Enter plays" {
  tab = open_for_two()
  tab.focus(bee(13))
  for key in ["left", "right", "up"] { tab.press(key) }
  expect text_of(tab, "#deed") == "Dance for Bryony."
  tab.press("enter")
  wait(1s)
  expect bees_with(tab, " .dancing") == [7]
}
