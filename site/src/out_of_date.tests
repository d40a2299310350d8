// A page whose kept game is changed elsewhere. test/back_button.py has the browser's Back button.
import random
import test_tabs { BrowserTab, css, open_tab, wait }
import ./playing {
  all_kept, bee, bees_with, keep_unheard, kept_moves, moment_of, oak_victory, open_against,
  open_for_two, open_saved, play_out,
}
import ./setup { Rival }

with test_tabs

fn says_caught_up(tab: BrowserTab) -> Bool { tab.has_text(css("main"), "has caught up") }

test "a forgotten tab catches up, even from an earlier moment, and Undo there reaches the other" {
  set_time_limit(120s)
  first = open_for_two()
  play_out(first, oak_victory[..2])
  first.click("First")
  first.hide()
  second = open_for_two()
  play_out(second, oak_victory[2..7])
  second.hide()
  first.show()
  wait(1s)
  expect moment_of(first) == "Moment 11 of 11 | 7 | 8" and says_caught_up(first)
  first.click("Undo")
  expect moment_of(first) == "Moment 10 of 10 | 7 | 7" and not says_caught_up(first)
  second.show()
  wait(1s)
  expect moment_of(second) == "Moment 10 of 10 | 7 | 7" and says_caught_up(second)
}

type Deed = move | undo | play_on | replay | change_rival | let_her_move

test "nothing that's done on an out-of-date game is kept, and the page then shows the kept one" {
  set_time_limit(3m)
  deed = each(Deed.move, :undo, :play_on, :replay, :change_rival, :let_her_move)
  played = match deed {
    :replay => 10
    :let_her_move => 5
    else => 4
  }

  // It has been carried on, undone, started afresh or played another way.
  tab = open_saved(1, "keen", oak_victory[..played])
  (targets, expected) = each(
    (oak_victory[..7].list(), "Moment 11 of 11 | 7 | 8"),
    (oak_victory[..3].list(), "Moment 5 of 5 | 2 | 3"),
    (List<Int>(), "Moment 1 of 1 | 0 | 0"),
    ([21, 5, 19], "Moment 5 of 5 | 2 | 3"),
  )

  keep_unheard(tab, :keen, targets)
  before = all_kept(tab)
  match deed {
    :move => tab.press_in(bee(bees_with(tab, ".choice")[0]), "enter")
    :undo => tab.press("u")
    :play_on => for target in ["First", "Play on from here"] { tab.press_in(target, "enter") }
    :replay => tab.press_in("Replay this one", "enter")
    :change_rival => for target in ["Change rival", "A friend"] { tab.press_in(target, "enter") }
    :let_her_move => {}
  }

  wait(10s)
  expect all_kept(tab) == before and moment_of(tab) == expected and says_caught_up(tab)
}

test "as a player goes between three tabs of one game, only an Undo there takes a kept move away" {
  set_time_limit(3m)
  rival = each(Rival.friend, :keen)
  tabs = [0, 1, 2].map(_ => open_against(rival.name))
  var rng = random.new(1), moves = 0
  for _ in 0..30 {
    // The others are hidden, or else in windows beside it.
    for other in tabs {
      if rng.below(2) == 0 { other.hide() } else { other.show() }
    }

    tab = tabs[rng.below(tabs.size)]
    tab.show()
    wait(1s)
    (earlier, choices) = (kept_moves(tab, rival), bees_with(tab, ".choice"))
    if tab.is_enabled("Undo") and (choices.is_empty() or rng.below(4) == 0) {
      tab.press("u")
      later = kept_moves(tab, rival)
      expect 1 <= earlier.size - later.size <= 3 and earlier[..later.size] == later
    } else {
      target = choices[rng.below(choices.size)]
      tab.press_in(bee(target), "enter")
      expect kept_moves(tab, rival) == earlier + [target]
      moves += 1
    }

    // The computer answers here, and no other tab gets in first.
    own = kept_moves(tab, rival)
    wait(5s)
    expect kept_moves(tab, rival)[..own.size] == own and not says_caught_up(tab)
  }

  expect moves >= 15
}

test "a page that missed a change catches up when it's shown, and its computer then moves" {
  tab = open_against("keen")
  tab.hide()
  keep_unheard(tab, :keen, [21])
  tab.show()
  expect moment_of(tab) == "Moment 2 of 2 | 1 | 0"
  wait(5s)
  expect moment_of(tab) == "Moment 5 of 5 | 2 | 3" and says_caught_up(tab)
}

test "a hidden tab's computer doesn't move in a game that's waiting in another" {
  open_against("keen").hide()
  tab = open_against("keen")
  tab.press_in(bee(21), "enter")
  tab.press(",")
  wait(10s)
  expect moment_of(tab) == "Moment 1 of 2 | 0 | 0" and kept_moves(tab, :keen) == [21]
}

test "a yes doesn't hand over a game that went out of date while the page was asking" {
  _ = open_saved(1, "friend", [21])
  tab = open_saved(1, "keen", oak_victory[..4])
  for target in ["Change rival", "A friend"] { tab.press_in(target, "enter") }
  keep_unheard(tab, :keen, oak_victory[..7])
  before = all_kept(tab)
  tab.press_in("Replace it", "enter")
  expect all_kept(tab) == before and moment_of(tab) == "Moment 11 of 11 | 7 | 8"
}

test "no rival is offered for a game that has ended elsewhere" {
  tab = open_saved(1, "friend", oak_victory[..7])
  tab.press("r")
  expect tab.count(css("#rivals")) == 1
  _ = open_saved(1, "friend", oak_victory)
  expect tab.count(css("#rivals")) == 0 and says_caught_up(tab)
}

test "a shared game doesn't catch up, and nor does another cluster's or rival's" {
  address = each("1&rival=friend&moves=", "2&rival=friend", "1&rival=keen")
  tab = open_tab("/?cluster={address}")
  open_for_two().press_in(bee(21), "enter")
  wait(1s)
  expect moment_of(tab) == "Moment 1 of 1 | 0 | 0" and not says_caught_up(tab)
}

test "moves that the browser didn't keep, or has since erased, stay on the page" {
  tab = open_saved(1, "friend", oak_victory[..2])
  is_full = each(true, false)
  tab.set_storage_full(is_full)
  tab.press_in(bee(oak_victory[2]), "enter")
  if not is_full { tab.store(:local, "game/1/friend", none) }
  tab.hide()
  tab.show()
  tab.set_storage_full(false)
  tab.press_in(bee(oak_victory[3]), "enter")
  expect kept_moves(tab, :friend) == oak_victory[..4] and not says_caught_up(tab)
}
