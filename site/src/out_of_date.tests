// A page whose kept game is changed elsewhere. test/back_button.py has the browser's Back button.
import test_tabs { BrowserTab, css, open_tab, wait }
import ./playing { all_kept, bee, id_of, moment_of, oak_victory, open_for_two, play_out, text_of }

with test_tabs

fn says_caught_up(tab: BrowserTab) -> Bool { tab.has_text(css("main"), "has caught up") }

test "a forgotten tab catches up, even from an earlier moment, and Undo there reaches the other" {
  set_time_limit(120s)
  first = open_for_two()
  play_out(first, oak_victory[..2])
  first.click("First")
  first.hide()
  second = open_for_two()
  play_out(second, oak_victory[2..7])
  second.hide()
  first.show()
  wait(1s)
  expect moment_of(first) == "Moment 11 of 11 | 7 | 8" and says_caught_up(first)
  first.click("Undo")
  expect moment_of(first) == "Moment 10 of 10 | 7 | 7" and not says_caught_up(first)
  second.show()
  wait(1s)
  expect moment_of(second) == "Moment 10 of 10 | 7 | 7" and says_caught_up(second)
}
