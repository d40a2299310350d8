import test_tabs { css, open_tab, wait }
import ../playing {
  all_kept, bee, id_of, keep_unheard, kept_moves, moment_of, open_against, open_saved, start_game,
  text_of,
}

with test_tabs

test "a new game has the chosen rival and cluster, and an address to share" {
  tab = open_against("keen")
  tab.click("New game")
  tab.click(css("input[value=friend]"))
  tab.type(css("#seed"), " 77")
  tab.click("Start")
  expect tab.address() == "/?cluster=77&rival=friend"
  expect text_of(tab, "#headline") == "Hollow Oak to move"
  expect tab.texts(css(".bee .threshold"))
    == deal.new_game(77).cluster.bees.map(one => "{one.threshold}")
}

test "a cluster that doesn't exist is refused, and Cancel keeps the game" {
  tab = open_against("friend")
  tab.click(bee(21))
  tab.click("New game")
  tab.type(css("#seed"), each("0", "10000", "bee"))
  expect tab.is_disabled("Start") and tab.is_visible("Choose from 1 to 9999, or leave it blank.")
  tab.click("Cancel")
  expect text_of(tab, ".tally b") == "1 | 0"
}

test "a rival who was thinking doesn't move in the next game" {
  tab = open_against("keen")
  tab.click(bee(21))
  tab.click("New game")
  tab.click("Start")
  wait(10s)
  expect text_of(tab, ".tally b") == "0 | 0"
}

const question = "Replace your kept game?"

test "Start asks before it wipes a game that isn't on the page" {
  set_time_limit(120s)
  tab = open_against("keen")
  tab.press_in(bee(id_of("Holly")), "enter")
  wait(5s)
  tab.visit("/?cluster=10&rival=keen")
  before = all_kept(tab)
  start_game(tab, 1, "keen")
  expect tab.is_visible(question)
  if each(true, false) { tab.click("Keep my game") } else { tab.press("escape") }
  expect all_kept(tab) == before and tab.address() == "/?cluster=10&rival=keen"
  expect tab.is_focused("New game")
  expect moment_of(open_against("keen")) == "Moment 5 of 5 | 2 | 3"
  start_game(tab, 1, "keen")
  tab.click("Replace it")
  expect tab.address() == "/?cluster=1&rival=keen"
  expect moment_of(open_against("keen")) == "Moment 1 of 1 | 0 | 0"
}

type Standing = own | looking_back | out_of_date | shared | other_cluster | other_rival

test "Start asks exactly when it would drop a kept move of a game that isn't being played here" {
  set_time_limit(3m)
  standing = each(Standing.own, :looking_back, :out_of_date, :shared, :other_cluster, :other_rival)
  targets = each(List<Int>(), [21, 5, 19])
  tab = open_saved(1, "keen", if standing == :out_of_date { [13, 5, 19] } else { targets })
  match standing {
    :own => {}
    :looking_back => tab.press("home")
    :out_of_date => keep_unheard(tab, :keen, targets)
    :shared => tab.visit("/?cluster=1&rival=keen&moves=Holly-Borage-Hazel")
    :other_cluster => tab.visit("/?cluster=10&rival=keen")
    :other_rival => tab.visit("/?cluster=1&rival=cunning")
  }

  start_game(tab, 1, "keen")
  should_ask = not targets.is_empty() and standing is not :own | :looking_back
  expect tab.is_visible(question) == should_ask
  if should_ask {
    expect kept_moves(tab, :keen) == targets
    tab.click("Replace it")
  }

  expect kept_moves(tab, :keen).is_empty() and moment_of(tab) == "Moment 1 of 1 | 0 | 0"
  expect tab.address() == "/?cluster=1&rival=keen"
}

test "another rival's cluster starts at once, and the computer waits while the page asks" {
  _ = open_saved(1, "keen", [21, 5, 19])
  tab = open_tab("/?cluster=10&rival=keen")
  start_game(tab, 1, "cunning")
  expect tab.address() == "/?cluster=1&rival=cunning" and not tab.is_visible(question)
  tab.press_in(bee(id_of("Holly")), "enter")
  before = all_kept(tab)
  start_game(tab, 1, "keen")
  wait(10s)
  tab.click("Keep my game")
  expect all_kept(tab) == before and moment_of(tab) == "Moment 2 of 2 | 1 | 0"
  wait(1s)
  expect text_of(tab, "#moment") == "Moment 3 of 3"
}
