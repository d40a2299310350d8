import test_tabs { BrowserTab, css, open_tab, wait }
import ./playing {
  all_kept, bee, game_a_moves, go_to, id_of, moment_of, oak_victory, open_after, open_for_two,
  open_saved, open_shared, text_of,
}

with test_tabs

// Copies the link, and gives it without its site.
fn copy_path(tab: BrowserTab) -> Text {
  tab.click("Copy link")
  wait(100ms)
  whole = tab.copied() else panic("nothing was copied")
  (_, some(rest)) = whole.cut_text("://") else panic("a link names its site")
  (_, some(path)) = rest.cut('/') else panic("a link has a path")
  "/{path}"
}

test "a link has all the moves, whichever moment is shown, and opens them in another browser" {
  set_time_limit(120s)
  tab = open_saved(1, "friend", oak_victory[..7])
  go_to(tab, 4)
  path = copy_path(tab)
  expect path == "/?cluster=1&rival=friend&moves={game_a_moves}"
  expect text_of(tab, "#moment") == "Moment 4 of 11" and tab.is_visible("Link copied.")
  wait(5s)
  expect not tab.is_visible("Link copied.")

  other = open_tab(path, browser: "phone")
  other.click(bee(id_of("Laurel")))
  expect moment_of(other) == "Moment 11 of 11 | 7 | 8"
  expect other.is_visible("This is a shared game.") and all_kept(other).is_empty()
  other.visit("/?cluster=1&rival=friend")
  expect moment_of(other) == "Moment 1 of 1 | 0 | 0"
}

test "a draw has no last chance, and its link opens the same 73 moments" {
  set_time_limit(3m)
  tab = open_after(1, "Daisy Heather Heather Daisy ".repeat(12))
  expect text_of(tab, "#moment, #headline")
    == "Moment 73 of 73 | Night falls on an undecided swarm."
  expect not tab.screen().contains("last chance") and not tab.screen().contains("way out")
  other = open_tab(copy_path(tab), browser: "phone")
  for _ in 0..73 {
    shown = "#moment, #cause, .tally, .column text"
    expect text_of(other, shown) == text_of(tab, shown)
    for one in [tab, other] { one.press(",") }
  }

  expect text_of(other, "#moment") == "Moment 1 of 73"
}

test "a fresh game's link has no moves, and a shared game's has those that were read" {
  expect copy_path(open_for_two()) == "/?cluster=1&rival=friend&moves="
  expect copy_path(open_shared(1, "keen", "Acacia-Borage-Zinnia"))
    == "/?cluster=1&rival=keen&moves=Acacia-Borage"
}
