import test_tabs { BrowserTab, css, open_tab, wait }
import ./playing {
  bee, bees_with, go_to, id_of, moment_of, oak_victory, open_for_two, open_saved, play_out, text_of,
}
import ./words

with test_tabs

const tower_had_four = "The Tower's last chance was in round 3: 4 of 10 moves held out."

fn marked_names(tab: BrowserTab) -> Text {
  bees_with(tab, ".marked").map(id => words.name_of(id)).join(" ")
}

test "Show me marks the bees that held out, and the loser can play on with one" {
  set_time_limit(120s)
  tab = open_for_two()
  play_out(tab, oak_victory)
  expect text_of(tab, "#last-chance") == tower_had_four and marked_names(tab) == ""
  tab.click("Show me")
  expect moment_of(tab) == "Moment 8 of 16 | 5 | 4"
  expect marked_names(tab) == "Crocus Ginger Hazel Laurel"
  expect text_of(tab, "#holding") == "The last chance. Crocus, Ginger, Hazel and Laurel held out."
  expect tab.name_of(bee(id_of("Hazel"))).ends_with(" This move held out.")
  tab.click("Play on from here")
  expect tab.count(css(".marked, #holding")) == 0
  play_out(tab, [id_of("Hazel")])
  expect moment_of(tab) == "Moment 10 of 10 | 7 | 7" and text_of(tab, "#round") == "Round 4 of 24"
  tab.reload()
  expect moment_of(tab) == "Moment 10 of 10 | 7 | 7"
}

test "a loss to the cunning scout had one way out, and her own turns can't be played on from" {
  set_time_limit(120s)
  tab = open_tab("/?cluster=10&rival=cunning")
  for name in ["Bryony", "Fern", "Clover", "Betony"] {
    tab.click(bee(id_of(name)))
    wait(5s)
  }

  expect moment_of(tab) == "Moment 13 of 13 | 16 | 18"
  expect text_of(tab, "#last-chance")
    == "The Oak's last chance was in round 3: 1 of 15 moves held out."
  tab.click("Show me")
  expect moment_of(tab) == "Moment 7 of 13 | 8 | 8" and marked_names(tab) == "Myrtle"
  expect text_of(tab, "#holding") == "The last chance. Only Myrtle held out."
  expect tab.is_visible("Play on from here")
  tab.click("Forward")
  expect not tab.is_visible("Play on from here") and tab.count(css(".marked, #holding")) == 0
}

test "the computer has a last chance too, though nobody can play on from it" {
  tab = open_saved(1, "keen", oak_victory)
  wait(1s)
  expect text_of(tab, "#last-chance") == tower_had_four
  tab.click("Show me")
  expect marked_names(tab) == "Crocus Ginger Hazel Laurel"
  expect not tab.is_visible("Play on from here")
}

test "the game can be stepped through while the answer is on its way" {
  tab = open_saved(1, "friend", oak_victory)
  expect text_of(tab, "#last-chance") == "Looking for the Tower's last chance…"
  go_to(tab, 8)
  expect moment_of(tab) == "Moment 8 of 16 | 5 | 4" and marked_names(tab) == ""
  wait(1s)
  expect marked_names(tab) == "Crocus Ginger Hazel Laurel"
}

test "an answer, whether it has come or not, is never shown for another game" {
  set_time_limit(120s)
  tab = open_saved(1, "friend", oak_victory)
  wait(each(0s, 1s))
  tab.click("Undo")
  go_to(tab, 8)
  wait(1s)
  expect tab.count(css(".marked, #holding")) == 0

  // The Tower loses just the same after another last move, but that's another game.
  tab.press("end")
  tab.click(bee(id_of("Camellia")))
  wait(805ms)
  expect text_of(tab, "#last-chance") == "Looking for the Tower's last chance…"
  wait(1s)
  expect text_of(tab, "#last-chance") == tower_had_four
}
