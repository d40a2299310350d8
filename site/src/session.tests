import test_tabs { css, wait }
import ./playing {
  bee, bees_with, oak_victory, open_against, open_for_two, open_saved, play_out, text_of,
}

with test_tabs

test "Undo goes back to the player's last choice, past the rival's replies" {
  tab = open_against("keen")
  expect tab.is_disabled("Undo")
  tab.click(bee(21))
  wait(5s)
  before = (bees_with(tab, " .dancing.oak"), bees_with(tab, " .dancing.tower"))
  tab.click(bee(22))
  wait(5s)
  tab.click("Undo")
  wait(5s)
  expect text_of(tab, "#round") == "Round 2 of 24"
  expect (bees_with(tab, " .dancing.oak"), bees_with(tab, " .dancing.tower")) == before
}

test "Undo calls off a rival or a swarm that's about to act" {
  tab = open_against("keen")
  tab.click(bee(21))
  wait(each(400ms, 1200ms, 2s))
  tab.click("Undo")
  wait(5s)
  expect text_of(tab, ".tally b") == "0 | 0" and tab.is_disabled("Undo")
}

test "between friends, Undo takes back one move, even the last of the game" {
  tab = open_for_two()
  play_out(tab, oak_victory)
  expect tab.is_disabled("Hint")
  tab.click("Undo")
  expect text_of(tab, "#round, #headline") == "Round 5 of 24 | Bell Tower to move"
}

test "a hint previews one move, and goes once any move is made" {
  tab = open_for_two()
  tab.click("Hint")
  expect tab.count(css(".choice.hinted .prospect.oak")) == 1
  expect text_of(tab, "#deed").starts_with("Hint: Dance for")
  tab.click(bee(21))
  expect tab.count(css(".hinted")) == 0
}

test "the hints beat the drowsy scout, and the keen one is offered next" {
  tab = open_against("drowsy")
  while tab.is_enabled("Hint") {
    tab.click("Hint")
    tab.click(css(".hinted"))
    wait(3s)
  }

  tab.click("Face the keen scout")
  expect text_of(tab, "#thoughts b") == "Keen scout:"
}

test "the keen scout stops a quorum that the swarm is about to make" {
  // She has the last move of round 9, and only a visit to Rose keeps the Oak below 18.
  moves = [22, 26, 10, 8, 17, 9, 23, 31, 29, 24, 32, 23, 36, 30, 24, 38, 31]
  tab = open_saved(263, "keen", moves)
  wait(1s)
  expect text_of(tab, "#last-move").ends_with(" Rose.")
  wait(1s)
  expect text_of(tab, "#round") == "Round 10 of 24"
}

test "the keen scout takes a win that only needs the swarm to respond" {
  tab = open_saved(743, "keen", [22, 11, 17, 35, 22, 31, 23, 7, 16])
  wait(2s)
  expect text_of(tab, "#headline") == "The swarm flies to the Bell Tower!"
}

test "a hint is for a move that wins this round whatever the reply, if there is one" {
  tab = open_saved(30, "friend", [15, 18, 24, 2, 10, 29])
  tab.click("Hint")
  expect bees_with(tab, ".hinted") is [22 | 28 | 36 | 39]
}
