import test_tabs { BrowserTab, css }
import ../playing { go_to, oak_victory, open_for_two, open_saved, play_out }

with test_tabs

fn is_perched(tab: BrowserTab, site: Site, id: Int) -> Bool {
  tab.bounding_box(css("#scout-{site.name} .badge-disc"))
    .overlaps(tab.bounding_box(css("#bee-{id} .glow")))
}

test "each scout is drawn on the bee that she went to" {
  tab = open_for_two()
  tab.set_reduced_motion(true)
  play_out(tab, [28, 5])
  expect is_perched(tab, :oak, 28) and is_perched(tab, :tower, 5)
}

test "links join the right bees, and a dance flows outward along them" {
  tab = open_for_two()
  play_out(tab, [13])

  // Bee 13 is at (199, 300). Her neighbors are bee 6, above her, and bee 21, below.
  expect tab.count(css(`.bond[x1="242"][y1="224"][x2="199"][y2="300"]`)) == 1
  expect tab.count(css(".urging")) == 2
  expect tab.count(css(`.urging.oak[d="M199 300 L242 224"]`)) == 1
  expect tab.count(css(`.urging.oak[d="M199 300 L242 376"]`)) == 1
}

test "a dancer only presses the bees who are undecided" {
  tab = open_for_two()
  play_out(tab, [13, 20])

  // Bee 13 has recruited bee 21, so she's left pressing bee 6.
  expect tab.count(css(`.urging[d^="M199 300 "]`)) == 1
  expect tab.count(css(`.urging.oak[d="M199 300 L242 224"]`)) == 1
}

test "no scout stands on a badge" {
  set_time_limit(120s)
  tab = open_saved(1, "friend", oak_victory)
  tab.set_reduced_motion(true)
  var badges_seen = 0
  for moment in [7, 8, 10, 11, 13, 14] {
    go_to(tab, moment)
    tab.press("h")
    scouts = tab.bounding_boxes(css(".board .scout"))
    for badge in tab.bounding_boxes(css(".bee rect")) {
      expect scouts.size == 2 and not scouts.any(scout => scout.overlaps(badge))
      badges_seen += 1
    }
  }

  expect badges_seen > 60
}
