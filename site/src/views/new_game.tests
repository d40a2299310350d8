import test_tabs { css, wait }
import ../playing { bee, open_against, text_of }

with test_tabs

test "a new game has the chosen rival and cluster, and an address to share" {
  tab = open_against("keen")
  tab.click("New game")
  tab.click(css("input[value=friend]"))
  tab.type(css("#seed"), " 77")
  tab.click("Start")
  expect tab.address() == "/?cluster=77&rival=friend"
  expect text_of(tab, "#headline") == "Hollow Oak to move"
  expect tab.texts(css(".bee .threshold"))
    == deal.new_game(77).cluster.bees.map(one => "{one.threshold}")
}

test "a cluster that doesn't exist is refused, and Cancel keeps the game" {
  tab = open_against("friend")
  tab.click(bee(21))
  tab.click("New game")
  tab.type(css("#seed"), each("0", "10000", "bee"))
  expect tab.is_disabled("Start") and tab.is_visible("Choose from 1 to 9999, or leave it blank.")
  tab.click("Cancel")
  expect text_of(tab, ".tally b") == "1 | 0"
}

test "a rival who was thinking doesn't move in the next game" {
  tab = open_against("keen")
  tab.click(bee(21))
  tab.click("New game")
  tab.click("Start")
  wait(10s)
  expect text_of(tab, ".tally b") == "0 | 0"
}
