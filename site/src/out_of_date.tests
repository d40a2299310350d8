// A page whose kept game is changed elsewhere. test/back_button.py has the browser's Back button.
import json
import random
import test_tabs { BrowserTab, css, open_tab, wait }
import ./playing {
  all_kept, bee, bees_with, kept_moves, moment_of, oak_victory, open_against, open_for_two,
  open_saved, play_out,
}
import ./saved { Saved }
import ./setup { Rival, Setup }

with test_tabs

fn says_caught_up(tab: BrowserTab) -> Bool { tab.has_text(css("main"), "has caught up") }

test "a forgotten tab catches up, even from an earlier moment, and Undo there reaches the other" {
  set_time_limit(120s)
  first = open_for_two()
  play_out(first, oak_victory[..2])
  first.click("First")
  first.hide()
  second = open_for_two()
  play_out(second, oak_victory[2..7])
  second.hide()
  first.show()
  wait(1s)
  expect moment_of(first) == "Moment 11 of 11 | 7 | 8" and says_caught_up(first)
  first.click("Undo")
  expect moment_of(first) == "Moment 10 of 10 | 7 | 7" and not says_caught_up(first)
  second.show()
  wait(1s)
  expect moment_of(second) == "Moment 10 of 10 | 7 | 7" and says_caught_up(second)
}

// Changes the game on cluster 1 as another page would, while this one is frozen and can't hear.
fn keep_unheard(tab: BrowserTab, rival: Rival, targets: [Int]) {
  game = Saved { setup: Setup { seed: 1, rival }, targets }
  tab.store(:local, "game/1/{rival.name}", json.encode(game), is_heard: false)
}

type Deed = move | undo | play_on | replay | change_rival | let_her_move

test "nothing that's done on an out-of-date game is kept, and the page then shows the kept one" {
  set_time_limit(3m)
  deed = each(Deed.move, :undo, :play_on, :replay, :change_rival, :let_her_move)
  played = match deed {
    :replay => 10
    :let_her_move => 5
    else => 4
  }

  // It has been carried on, undone, started afresh or played another way.
  tab = open_saved(1, "keen", oak_victory[..played])
  (targets, expected) = each(
    (oak_victory[..7].list(), "Moment 11 of 11 | 7 | 8"),
    (oak_victory[..3].list(), "Moment 5 of 5 | 2 | 3"),
    (List<Int>(), "Moment 1 of 1 | 0 | 0"),
    ([21, 5, 19], "Moment 5 of 5 | 2 | 3"),
  )

  keep_unheard(tab, :keen, targets)
  before = all_kept(tab)
  match deed {
    :move => tab.press_in(bee(bees_with(tab, ".choice")[0]), "enter")
    :undo => tab.press("u")
    :play_on => for target in ["First", "Play on from here"] { tab.press_in(target, "enter") }
    :replay => tab.press_in("Replay this one", "enter")
    :change_rival => for target in ["Change rival", "A friend"] { tab.press_in(target, "enter") }
    :let_her_move => {}
  }

  wait(10s)
  expect all_kept(tab) == before and moment_of(tab) == expected and says_caught_up(tab)
}

test "as a player goes between three tabs of one game, only an Undo there takes a kept move away" {
  set_time_limit(3m)
  rival = each(Rival.friend, :keen)
  tabs = [0, 1, 2].map(_ => open_against(rival.name))
  var rng = random.new(1), moves = 0
  for _ in 0..30 {
    // The others are hidden, or else in windows beside it.
    for other in tabs {
      if rng.below(2) == 0 { other.hide() } else { other.show() }
    }

    tab = tabs[rng.below(tabs.size)]
    tab.show()
    wait(1s)
    (earlier, choices) = (kept_moves(tab, rival), bees_with(tab, ".choice"))
    if tab.is_enabled("Undo") and (choices.is_empty() or rng.below(4) == 0) {
      tab.press("u")
      later = kept_moves(tab, rival)
      expect 1 <= earlier.size - later.size <= 3 and earlier[..later.size] == later
    } else {
      target = choices[rng.below(choices.size)]
      tab.press_in(bee(target), "enter")
      expect kept_moves(tab, rival) == earlier + [target]
      moves += 1
    }

    // The computer answers here, and no other tab gets in first.
    own = kept_moves(tab, rival)
    wait(5s)
    expect kept_moves(tab, rival)[..own.size] == own and not says_caught_up(tab)
  }

  expect moves >= 15
}
