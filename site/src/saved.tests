import test_tabs { css, open_tab, wait }
import ./fixtures { random_story }
import ./playing { bee, bees_with, open_against, open_for_two, open_saved, play_out, text_of }
import ./setup { Rival }

test "any game comes back as it was saved" (seed: deal.Seed, picks: List<u8>) {
  chosen = Setup { seed, rival: :friend }
  var history = Story(deal.new_game(seed))
  for pick in picks {
    moves = history.now().moves()
    if moves.is_empty() { break }
    expect history.play(moves[Int(pick) % moves.size])
    history.respond()
  }

  expect Saved.from(chosen, history).resume(chosen) == history
}

test "a game comes back from any moment, with any response it was owed" (
  seed: deal.Seed,
  picks: [u8; 48],
  stop: u8,
  undos: List<Rival>,
) {
  chosen = Setup { seed, rival: :friend }
  var history = Story(deal.new_game(seed))
  for move in random_story(seed, picks[..Int(stop) % 49]).moves() {
    history.respond()
    expect history.play(move.target)
  }

  for rival in undos { history.take_back(rival) }
  resumed = Saved.from(chosen, history).resume(chosen)
  history.respond()
  expect resumed == history
}

test "whatever numbers follow a game's legal moves, those moves come back" (
  picks: [u8; 6],
  damage: List<Int>,
) {
  played = random_story(1, picks)
  if played.now().moves().any(id => damage.first() == Int(id)) { return }
  targets = played.moves().map(move => Int(move.target)) + damage
  text = "\{\"setup\":\{\"seed\":1,\"rival\":\"friend\"},\"targets\":{json.encode(targets)}}"
  expect json.decode<Saved>(text).resume(Setup { seed: 1, rival: :friend }) == played
}

test "a reload keeps the game, and what was undone stays undone" with test_tabs {
  tab = open_for_two()
  play_out(tab, [21, 12, 19])
  tab.click("Undo")
  tab.reload()
  expect text_of(tab, "#round, #headline, .tally b") == "Round 2 of 24 | Bell Tower to move | 2 | 1"
  expect bees_with(open_tab("/"), " .dancing") == [12, 21, 28]
}

test "a new game is kept at once, so that it doesn't resume the last one" with test_tabs {
  tab = open_for_two()
  tab.click(bee(21))
  tab.click("New game")
  tab.type(css("#seed"), "1")
  tab.click("Start")
  tab.reload()
  expect text_of(tab, ".tally b") == "0 | 0"
}

test "a game between friends isn't resumed against the computer" with test_tabs {
  open_for_two().click(bee(21))
  expect text_of(open_against("keen"), ".tally b") == "0 | 0"
}

test "the key for Undo leaves the kept game alone when there's nothing to undo" with test_tabs {
  open_for_two().click(bee(21))
  open_tab("/?cluster=2&rival=friend").press("u")
  expect bees_with(open_tab("/"), " .dancing") == [21]
}

test "a rival who's interrupted by a reload still makes her move" with test_tabs {
  tab = open_against("keen")
  tab.click(bee(21))
  tab.reload()
  wait(5s)
  expect text_of(tab, "#round, [aria-current=step]") == "Round 2 of 24 | You"
}

test "two tabs play their own games at the same time" with test_tabs {
  first = open_for_two()
  first.click(bee(21))
  second = open_tab("/?cluster=2&rival=friend")
  second.click(bee(13))
  first.click(bee(12))
  expect bees_with(first, " .dancing") == [12, 21] and bees_with(second, " .dancing") == [13]
}

test "a move to a bee who doesn't exist only loses the game from there on" with test_tabs {
  tab = open_saved(1, "friend", [21, 12, each(43, -1), 19])
  expect text_of(tab, "#round, .tally b") == "Round 2 of 24 | 2 | 1"
}

test "a damaged save is played as far as it's legal, and a bad address is ignored" with test_tabs {
  tab = open_tab("/?cluster=0&rival=wasp")
  expect text_of(tab, "#thoughts b") == "Drowsy scout:"
  tab.store(:local, "game/1/friend", `{"setup":{"seed":1,"rival":"friend"},"targets":[21,0,12]}`)
  tab.visit("/?cluster=1&rival=friend")
  expect bees_with(tab, " .dancing") == [21]
  tab.store(:local, "game/1/friend", "buzz")
  tab.reload()
  expect tab.count(css(".bee .undecided")) == 43
}
