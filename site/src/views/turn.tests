import test_tabs { BrowserTab, css }
import ../playing { open_after, open_against, open_for_two, play_out, text_of, tower_decline }

with test_tabs

// A line of this text is about 20 pixels high, and a step's border and padding add 5.
fn is_unbroken(tab: BrowserTab) -> Bool {
  tab.bounding_boxes(css("#round, .round li")).count(box => box.height < 30.0) == 4
}

test "on a phone, the round's number and its steps each take one line" {
  tab = open_after(101, tower_decline)
  tab.resize(each(360, 390), 800)
  expect is_unbroken(tab) and text_of(tab, ".round li") == "Tower | Oak | Swarm"
  expect not tab.overflows_horizontally(css("html"))
}

// The windows are short, so that the panels get a scroll bar once they're beside the scene.
fn expect_one_row_at_every_width(tab: BrowserTab) {
  for width in List.filled_by(21, n => 360 + 5 * n) + [600, 896, 897, 1280, 1920] {
    tab.resize(width, 500)
    (number, steps) = (tab.bounding_box(css("#round")), tab.bounding_box(css(".round ol")))
    expect is_unbroken(tab) and number.x + number.width < steps.x
    expect not tab.overflows_horizontally(css("html, aside, div.round"))
  }
}

test "between friends, a round with two digits fits on one row at every width" {
  set_time_limit(120s)
  tab = open_for_two()
  for _ in 0..5 { play_out(tab, [6, 12, 12, 6]) }
  expect text_of(tab, "#round") == "Round 11 of 24"
  expect_one_row_at_every_width(tab)
}

test "against the computer, the round fits on one row at every width" {
  set_time_limit(120s)
  expect_one_row_at_every_width(open_against("keen"))
}
