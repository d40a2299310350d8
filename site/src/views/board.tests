import test_tabs { BrowserTab, css, wait }
import ../playing { bee, go_to, id_of, oak_victory, open_for_two, open_saved, play_out, text_of }

with test_tabs

fn is_perched(tab: BrowserTab, site: Site, id: Int) -> Bool {
  tab.bounding_box(css("#scout-{site.name} .badge-disc"))
    .overlaps(tab.bounding_box(css("#bee-{id} .glow")))
}

test "each scout is drawn on the bee that she went to" {
  tab = open_for_two()
  tab.set_reduced_motion(true)
  play_out(tab, [28, 5])
  expect is_perched(tab, :oak, 28) and is_perched(tab, :tower, 5)
}

test "links join the right bees, and a dance flows outward along them" {
  tab = open_for_two()
  play_out(tab, [13])

  // Bee 13 is at (199, 300). Her neighbors are bee 6, above her, and bee 21, below.
  expect tab.count(css(`.bond[x1="242"][y1="224"][x2="199"][y2="300"]`)) == 1
  expect tab.count(css(".urging")) == 2
  expect tab.count(css(`.urging.oak[d="M199 300 L242 224"]`)) == 1
  expect tab.count(css(`.urging.oak[d="M199 300 L242 376"]`)) == 1
}

test "a dancer only presses the bees who are undecided" {
  tab = open_for_two()
  play_out(tab, [13, 20])

  // Bee 13 has recruited bee 21, so she's left pressing bee 6.
  expect tab.count(css(`.urging[d^="M199 300 "]`)) == 1
  expect tab.count(css(`.urging.oak[d="M199 300 L242 224"]`)) == 1
}

test "no scout stands on a badge" {
  set_time_limit(120s)
  tab = open_saved(1, "friend", oak_victory)
  tab.set_reduced_motion(true)
  var badges_seen = 0
  for moment in [7, 8, 10, 11, 13, 14] {
    go_to(tab, moment)
    tab.press("h")
    scouts = tab.bounding_boxes(css(".board .scout"))
    for badge in tab.bounding_boxes(css(".bee rect")) {
      expect scouts.size == 2 and not scouts.any(scout => scout.overlaps(badge))
      badges_seen += 1
    }
  }

  expect badges_seen > 60
}

test "a bee's name shows when she's previewed, hinted or just played" {
  tab = open_for_two()
  tab.hover(bee(id_of("Jasmine")))
  expect tab.count(css(".name-tag")) == 0
  tab.click("Hint")
  tab.hover(bee(id_of("Holly")))
  expect text_of(tab, ".name-tag") == "Daisy | Holly"
  play_out(tab, [id_of("Holly")])
  expect text_of(tab, ".name-tag") == "Holly"

  // The advice still names the last move once the swarm has responded.
  play_out(tab, [id_of("Dahlia")])
  expect text_of(tab, "#cause") == "The swarm responded." and text_of(tab, ".name-tag") == "Dahlia"
}

test "looking back names a marked or previewed bee, and the one who was played then" {
  set_time_limit(120s)
  tab = open_saved(1, "friend", oak_victory)
  wait(1s)
  tab.click("Show me")
  tab.hover(css("h1"))
  expect text_of(tab, ".held-out") == "Crocus | Ginger | Hazel | Laurel"
  expect text_of(tab, ".name-tag:not(.held-out)") == "Freesia"
  go_to(tab, 11)
  tab.hover(bee(id_of("Laurel")))
  expect text_of(tab, ".name-tag") == "Camellia | Laurel"

  // Laurel is at (672, 376).
  expect text_of(tab, `.name-tag[transform="translate(672 390)"]`) == "Laurel"
}

test "a name keeps off its bee's badge" {
  // Freesia has just been silenced, and will join again.
  tab = open_saved(1, "friend", [14, 19, 17, 15, 15, 18, 19, 17])
  tab.set_reduced_motion(true)
  tab.press("h")
  expect tab.count(css("#bee-17 rect")) == 1 and text_of(tab, ".name-tag").contains("Freesia")
  badges = tab.bounding_boxes(css(".bee rect"))
  for name in tab.bounding_boxes(css(".name-tag rect")) {
    expect not badges.any(badge => badge.overlaps(name))
  }
}
