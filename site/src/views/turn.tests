import test_tabs { BrowserTab, css }
import ../playing { open_after, tower_decline }

with test_tabs

// A line of this text is about 20 pixels high, and a step's border and padding add 5.
fn is_unbroken(tab: BrowserTab) -> Bool {
  tab.bounding_boxes(css("#round, .round li")).count(box => box.height < 30.0) == 4
}

test "on a phone, the round's number and its steps each take one line" {
  tab = open_after(101, tower_decline)
  tab.resize(each(360, 390), 800)
  expect is_unbroken(tab)
  expect not tab.overflows_horizontally(css("html"))
}
