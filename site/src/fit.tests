// What's in sight without scrolling.
import test_tabs { BrowserTab, css }
import ./playing { bee, id_of, open_for_two }

with test_tabs

fn expect_play_in_sight(tab: BrowserTab, width: Int, height: Int) {
  boxes = tab.bounding_boxes(css("#headline, #advice, #final, .tally b, .bee .cell"))
  expect boxes.size == 4 + 43
  for box in boxes {
    expect box.x >= 0.0 and box.x + box.width <= F64(width)
    expect box.y >= 0.0 and box.y + box.height <= F64(height)
  }
}

test "in half a screen, the turn, the counts, a preview's words and every bee are in sight" {
  set_time_limit(120s)
  (width, height) = each((960, 1000), (800, 600), (768, 1024))
  tab = open_for_two()
  tab.resize(width, height)
  tab.hover(bee(id_of("Erica")))
  expect tab.is_visible("Dance for Erica.")
  expect_play_in_sight(tab, width, height)
}
