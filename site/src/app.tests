import test_tabs { css, wait }
import ./deal
import ./playing {
  bee, bees_with, id_of, open_against, open_for_two, open_saved, play_out, text_of, tower_decline,
}

with test_tabs

test "every bee shows her threshold, and every link is drawn" {
  tab = open_for_two()
  cluster = deal.new_game(1).cluster
  expect tab.texts(css(".bee .threshold")) == cluster.bees.map(one => "{one.threshold}")
  expect tab.count(css(".bond")) == cluster.bees.sum(one => one.neighbors.size) / 2
}

test "only the bees within two links are lit, and a click on another does nothing" {
  tab = open_for_two()
  expect bees_with(tab, ".choice") == [0, 6, 7, 13, 14, 21, 28]
  tab.fire_event(bee(24), "click")
  expect text_of(tab, "#headline") == "Hollow Oak to move"
  expect text_of(tab, ".tally b") == "0 | 0"
}

test "both scouts dance, the swarm responds, and then the other scout leads" {
  tab = open_for_two()
  tab.click(bee(21))
  expect tab.count(css(".urging.oak")) == 3
  tab.click(bee(12))
  expect text_of(tab, "#headline") == "The swarm responds…"
  expect tab.count(css(".choice")) == 0
  wait(1s)
  expect bees_with(tab, " .dancing.oak") == [21, 28]
  expect bees_with(tab, " .dancing.tower") == [12]
  expect (tab.count(css("#bee-21 .arc")), tab.count(css("#bee-28 .arc"))) == (3, 4)
  expect text_of(tab, ".tally b") == "2 | 1"
  expect tab.count(css("#tally-oak .filled")) == 2
  expect text_of(tab, "#round") == "Round 2 of 24"
  expect text_of(tab, ".round li") == "Bell Tower | Hollow Oak | Swarm"
  expect text_of(tab, "[aria-current=step]") == "Bell Tower"
}

test "a scout who lands on a rival's dancer silences her" {
  tab = open_for_two()
  play_out(tab, [14, 19, 17, 15, 15, 18, 19])
  expect tab.name_of(bee(17))
    == "Stop Freesia. Freesia has 2 rounds of dancing left for the Bell Tower."
  tab.click(bee(17))
  expect tab.count(css("#bee-17 .resting")) == 1
  expect text_of(tab, "#scout-oak .cry") == "Beep!"
  expect text_of(tab, "#last-move") == "The Oak's scout silenced Freesia."
}

test "the rival follows, then leads, and nobody can move for her meanwhile" {
  tab = open_against("keen")
  tab.double_click(bee(21))
  expect text_of(tab, "#headline") == "Your rival is thinking…"
  tab.fire_event(bee(20), "click")
  expect text_of(tab, ".tally b") == "1 | 0"
  wait(1s)
  expect text_of(tab, ".tally b") == "1 | 1"
  wait(1m)
  expect text_of(tab, "#headline") == "Your move, for the Hollow Oak"
  expect text_of(tab, "#round, .round li") == "Round 2 of 24 | Rival | You | Swarm"
}

test "a rival who's left alone announces her quorum, and then gets it" {
  tab = open_against(each("keen", "cunning"))
  var has_warned = false
  for _ in 0..80 {
    has_warned = has_warned or text_of(tab, "#thoughts q").contains("within reach")
    if tab.count(css("#bee-13.choice")) == 1 { tab.click(bee(13)) } else { wait(500ms) }
  }

  expect has_warned and text_of(tab, "#headline") == "The swarm flies to the Bell Tower!"
  expect tab.count(css(".choice")) == 0

  // Only a win earns a harder rival.
  expect text_of(tab, "aside .primary") == "Another swarm"
}

test "the rules open from the toolbar, and the keys do nothing behind them" {
  tab = open_for_two()
  tab.click(bee(21))
  tab.click("How to play")
  expect tab.is_visible("How to sway a swarm")
  tab.press("u")
  tab.click("Back to the swarm")
  expect not tab.is_visible("How to sway a swarm") and text_of(tab, ".tally b") == "1 | 0"
}

test "each shortcut does what the help says" {
  tab = open_for_two()
  tab.click(bee(21))
  tab.press("u")
  expect text_of(tab, ".tally b") == "0 | 0"
  tab.press("h")
  expect tab.count(css(".hinted")) == 1
  tab.press("?")
  expect tab.is_visible("How to sway a swarm")
  tab.press("escape")
  tab.press("n")
  expect tab.is_visible("A new swarm")
}

test "the help explains looking back, the last chance and sharing, and lists their keys" {
  tab = open_for_two()
  tab.click("How to play")
  expect text_of(tab, ".help h3").ends_with("Look back | Find the last chance | Share a game")
  tab.click(css("summary"))
  expect ["First moment", "Back a moment", "Forward a moment", "Last moment"].all(
    label => tab.is_visible(label)
  )
}

test "the help explains changing the rival, and lists its key" {
  tab = open_for_two()
  tab.click("How to play")
  expect tab.is_visible("Change your rival")
  tab.click(css("summary"))
  expect text_of(tab, ".shortcuts").contains("Change rival")
}

test "on a phone, the cluster and both head counts fit on the screen" {
  tab = open_against("keen")
  tab.resize(390, 800)
  expect not tab.overflows_horizontally(css("html"))
  counts = tab.bounding_box(css("#tally-tower"))
  expect counts.y + counts.height <= 800.0
  expect tab.bounding_box(bee(13)).width >= 40.0
}

test "the head counts say who's about to tire" {
  tab = open_for_two()

  // Bee 21 has danced since round 1, while the scouts have kept 28 and 12 fresh.
  play_out(tab, [21, 12, 12, 28, 28, 12])
  expect text_of(tab, ".tally b") == "2 | 1"
  expect text_of(tab, "#tally-oak small") == "1 tires this round"
  expect tab.count(css("#tally-oak .tiring")) == 1 and tab.count(css("#tally-tower .tiring")) == 0
}

test "the rival's sum counts the dancers who will tire" {
  tab = open_against("keen")

  // She has bees 27, 32, 33, 38 and 42. In round 4, bee 27 tires, and 32, 38 and 42 recruit 37.
  tab.store(
    :local,
    "game/1/keen",
    `{"setup":{"seed":1,"rival":"keen"},"targets":[6,27,33,6,6,38,32]}`,
  )
  tab.reload()
  expect text_of(tab, "#thoughts .sum") == "5 dancing − 1 to tire + 1 to join = 5"
  expect text_of(tab, "#thoughts q") == "As things stand, I'll still be 13 short in round 4."
}

test "the rival's sum tells those who'll tire from those who'll join" {
  // Her 6 dancers are 5 after round 4, as the chart's test has it.
  tab = open_saved(101, "keen", tower_decline.words().list().map(name => id_of(name)))
  expect text_of(tab, "#tally-tower small") == "1 tires this round"
  expect text_of(tab, "#thoughts .sum") == "6 dancing − 1 to tire + 0 to join = 5"
}

test "random clicks, keys and reloads don't break the page" {
  set_time_limit(3m)
  open_against(each("drowsy", "friend")).run_random_steps(120)
}
