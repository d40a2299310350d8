import random
import test_tabs { css, open_tab, wait }
import ./cluster { bee_count }
import ./deal { Seed }
import ./fixtures { random_story }
import ./playing {
  all_kept, bee, bees_with, game_a_moves, game_b_moves, go_to, id_of, moment_of, oak_victory,
  open_after, open_for_two, open_saved, open_shared, start_game, text_of,
}
import ./setup { Rival }

test "a link from any moment has the same moments, and any response that was due" (
  seed: Seed,
  rival: Rival,
  picks: [u8; 48],
  stop: u8,
) {
  whole = random_story(seed, picks)
  var told = whole.up_to(Int(stop) % whole.moments.size)
  reading = read(Setup { seed, rival }, spell(told))
  told.respond()
  expect reading == Reading { story: told, is_whole: true }
}

test "moves are read up to the first that isn't legal" {
  rest = each("-Zinnia-Fennel", "-Wasp-Dahlia", "--Dahlia", "-", "-dahlia", "-Dahlia ", "-12", "-é")
  reading = read(Setup { seed: 1, rival: :friend }, "Acacia-Borage{rest}")
  expect spell(reading.story) == "Acacia-Borage" and not reading.is_whole
}

test "a move after the game's end can't be read" {
  reading = read(Setup { seed: 1, rival: :friend }, "{game_b_moves}-Ivy")
  expect spell(reading.story) == game_b_moves and not reading.is_whole
}

test "a shared game opens at its last moment, where nobody moves" with test_tabs {
  tab = open_shared(1, "friend", game_a_moves)
  expect text_of(tab, "#shared") == "This is a shared game."
  tab.click(bee(id_of("Laurel")))
  expect text_of(tab, "#deed") == "Dance for Laurel." and tab.is_disabled("Undo")
  expect moment_of(tab) == "Moment 11 of 11 | 7 | 8"
  tab.click("Back")
  tab.reload()
  expect moment_of(tab) == "Moment 11 of 11 | 7 | 8" and tab.count(css("#shared")) == 1
  expect tab.address() == "/?cluster=1&rival=friend&moves={game_a_moves}"
  own = open_for_two()
  expect moment_of(own) == "Moment 1 of 1 | 0 | 0" and own.count(css("#shared")) == 0
}

test "the page says when the rest of a link couldn't be read" with test_tabs {
  tab = open_shared(1, "friend", "Acacia-Borage-Zinnia-Fennel")
  expect moment_of(tab) == "Moment 4 of 4 | 2 | 2"
  expect text_of(tab, "#shared") == "This is a shared game. The rest of its moves couldn't be read."
}

test "the computer doesn't move in a shared game" with test_tabs {
  tab = open_shared(10, "cunning", "Bryony")
  wait(10s)
  expect moment_of(tab) == "Moment 2 of 2 | 1 | 0" and not tab.is_visible("Play on from here")
  expect text_of(tab, "#headline") == "Bell Tower to move"
}

test "a shared game has its last chance, and nothing is kept" with test_tabs {
  set_time_limit(120s)
  tab = open_shared(25, "friend", "Iris-Ginger-Olive-Myrtle-Mallow-Ginger-Cherry-Rose")
  wait(1s)
  expect text_of(tab, "#last-chance")
    == "The Oak's last chance was in round 4: 1 of 14 moves held out."
  tab.click("Show me")
  expect bees_with(tab, ".marked") == [id_of("Fern")]

  moves = "Bramble-Laurel-Jasmine-Camellia-Ivy-Quince-Willow-Poppy-Poppy-Sage-Laurel"
  tab.visit("/?cluster=20&rival=cunning&moves={moves}")
  tab.click("Back")
  expect text_of(tab, "#moment") == "Moment 16 of 17"
  tab.click("Last")
  expect text_of(tab, "#last-chance") == "Looking for the Oak's last chance…"
  wait(1s)
  expect text_of(tab, "#last-chance") == "The Oak had no way out in its last three turns."
  expect not tab.is_visible("Show me") and all_kept(tab).is_empty()
}

test "a link with no moves is a shared game too, and not the kept one" with test_tabs {
  _ = open_saved(1, "friend", oak_victory)
  tab = open_shared(1, "friend", "")
  expect text_of(tab, "#shared") == "This is a shared game."
  expect moment_of(tab) == "Moment 1 of 1 | 0 | 0"
}

test "moves without a cluster are ignored" with test_tabs {
  open_for_two().click(bee(21))
  tab = open_tab("/?cluster=0&rival=friend&moves=Acacia-Borage")
  expect moment_of(tab) == "Moment 2 of 2 | 1 | 0" and tab.count(css("#shared")) == 0
  expect tab.address() == "/?cluster=1&rival=friend"
}

test "a new game leaves a shared one behind" with test_tabs {
  tab = open_shared(2, "friend", "Holly")
  start_game(tab, 1, "friend")
  tab.click(bee(21))
  expect moment_of(tab) == "Moment 2 of 2 | 1 | 0" and tab.count(css("#shared")) == 0
  expect tab.address() == "/?cluster=1&rival=friend" and tab.stored(:local, "game/2/friend") is none
}

test "whatever is pressed in a shared game, it and what's kept stay as they were" with test_tabs {
  set_time_limit(3m)
  rival = each("friend", "keen")
  _ = open_saved(1, rival, [21, 12, 19])
  tab = open_shared(1, rival, "{game_a_moves}-Laurel")
  before = all_kept(tab)
  var rng = random.new(1)
  for _ in 0..50 {
    match rng.below(5) {
      0 | 1 => tab.press(["home", ",", ".", "end", "u"][rng.below(5)])
      2 => for key in ["h", "enter"] { tab.press(key) }
      3 => tab.fire_event(bee(rng.below(bee_count)), "click")
      else => wait(2s)
    }

    expect all_kept(tab) == before and text_of(tab, "#moment").ends_with(" of 13")
  }
}

const question = "Replace your own game?"

test "a shared game asks before it takes the place of a kept move" with test_tabs {
  set_time_limit(120s)
  first = open_after(1, game_a_moves.replace("-", " "))
  (second, before) = (open_shared(1, "friend", game_b_moves), all_kept(first))
  go_to(second, 8)
  second.click("Play on from here")
  expect second.is_visible(question)
  second.click("Keep my game")
  expect all_kept(first) == before and moment_of(second) == "Moment 8 of 16 | 5 | 4"
  second.click("Last")
  second.click("Replay this one")
  expect second.is_visible(question)
  second.press("escape")
  expect all_kept(first) == before and second.address().ends_with(game_b_moves)

  go_to(second, 13)
  expect moment_of(second) == "Moment 13 of 16 | 13 | 9"
  second.click("Play on from here")
  expect not second.is_visible(question) and second.count(css("#shared")) == 0
  expect second.address() == "/?cluster=1&rival=friend"
  first.reload()
  expect moment_of(first) == "Moment 13 of 13 | 13 | 9"
}

test "it asks exactly when a kept move would be lost, and a yes replaces the game" with test_tabs {
  set_time_limit(3m)
  (own, should_ask) = each(
    ("", false),
    ("Acacia Borage", false),
    ("Acacia Borage Dahlia", false),
    ("Acacia Borage Dahlia Fennel", true),
    ("Acacia Borage Borage", true),
    ("Holly", true),
  )

  // The player's own game is played after the link was opened.
  tab = open_shared(1, "friend", "Acacia-Borage-Dahlia")
  _ = open_after(1, own)
  tab.click("Play on from here")
  expect tab.is_visible(question) == should_ask
  if should_ask { tab.click("Replace it") }
  tab.click(bee(id_of("Fennel")))
  tab.reload()
  expect tab.address() == "/?cluster=1&rival=friend" and tab.count(css("#shared")) == 0
  expect text_of(tab, "#moment, #last-move") == "Moment 7 of 7 | The Oak's scout danced for Fennel."
}

test "a shared game that's replayed starts afresh, and spares other rivals' games" with test_tabs {
  rival = each("friend", "keen")
  _ = open_saved(1, "friend", [21])
  tab = open_shared(1, rival, game_b_moves)
  tab.click("Replay this one")
  if rival == "friend" { tab.click("Replace it") }
  expect tab.address() == "/?cluster=1&rival={rival}" and tab.count(css("#shared")) == 0
  expect moment_of(open_tab("/")) == "Moment 1 of 1 | 0 | 0"
  expect moment_of(open_for_two())
    == if rival == "friend" { "Moment 1 of 1 | 0 | 0" } else { "Moment 2 of 2 | 1 | 0" }
}
