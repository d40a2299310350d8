import random
import test_tabs { BrowserTab, css, open_tab, wait }
import ../cluster { bee_count }
import ../playing {
  all_kept, bee, bees_with, go_to, id_of, moment_of, oak_victory, open_against, open_for_two,
  open_saved, play_out, text_of,
}

with test_tabs

test "a finished game can be stepped through and previewed, and a reload returns to its end" {
  set_time_limit(120s)
  tab = open_for_two()
  play_out(tab, oak_victory)
  expect moment_of(tab) == "Moment 16 of 16 | 18 | 9"
  expect text_of(tab, "#cause") == "The swarm responded."
  expect tab.is_disabled("Forward") and tab.is_disabled("Last")
  tab.click("Back")
  expect moment_of(tab) == "Moment 15 of 16 | 13 | 9"
  expect text_of(tab, "#cause, #headline")
    == "The Tower's scout silenced Ivy. | The swarm to respond"
  tab.click("First")
  expect moment_of(tab) == "Moment 1 of 16 | 0 | 0" and text_of(tab, "#cause") == "The game began."
  expect tab.is_disabled("First") and tab.is_disabled("Back")
  for _ in 0..10 { tab.click("Forward") }
  expect moment_of(tab) == "Moment 11 of 16 | 7 | 8"
  tab.hover(bee(id_of("Laurel")))
  expect text_of(tab, "#outlook").contains("the Oak peaks at 17 in round 6")
  tab.click(bee(id_of("Laurel")))
  expect moment_of(tab) == "Moment 11 of 16 | 7 | 8"
  tab.reload()
  expect moment_of(tab) == "Moment 16 of 16 | 18 | 9"
}

// What the board, the counts and the chart show.
fn picture(tab: BrowserTab) -> List<Text> {
  figures = text_of(tab, "#round, #cause, .tally, .cry, .column text, #peak")
  bees = [" .dancing.oak", " .dancing.tower", " .resting", ".choice"].map(kind => {
    bees_with(tab, kind).map(id => "{id}").join(" ")
  })

  [figures]
    + bees
    + ["oak", "tower"].filter_map(site => { tab.attribute(css("#scout-{site}"), "style") })
}

test "each moment looks as it did when it was played" {
  set_time_limit(120s)
  tab = open_for_two()
  var seen: List<List<Text>> = [picture(tab)]
  for turn, target in oak_victory {
    tab.click(bee(target))
    tab.hover(css("h1"))
    seen.push(picture(tab))
    wait(1s)
    if turn % 2 == 1 { seen.push(picture(tab)) }
  }

  expect seen.size == 16
  for then in seen.reversed() {
    expect picture(tab) == then
    tab.press(",")
  }
}

test "the computer waits until the last moment is shown again" {
  tab = open_tab("/?cluster=10&rival=cunning")
  tab.click(bee(id_of("Bryony")))
  tab.click("Back")
  wait(10s)
  expect moment_of(tab) == "Moment 1 of 2 | 0 | 0"
  tab.click("Last")
  wait(1s)
  expect text_of(tab, "#moment, #cause") == "Moment 3 of 3 | The Tower's scout danced for Crocus."
}

test "the swarm waits too, even at a moment when it was about to respond" {
  tab = open_saved(1, "friend", oak_victory[..3])
  tab.click(bee(oak_victory[3]))
  go_to(tab, 3)
  wait(10s)
  expect text_of(tab, "#moment") == "Moment 3 of 6"
  tab.press("end")
  wait(1s)
  expect text_of(tab, "#moment") == "Moment 7 of 7"
}

test "an earlier turn has hints if it's a person's, and Undo is off" {
  tab = open_saved(1, "keen", oak_victory[..7])
  go_to(tab, 2)
  expect text_of(tab, "#headline") == "Bell Tower to move" and tab.is_disabled("Hint")
  expect tab.count(css(".choice")) == 0
  tab.press(",")
  tab.press("h")
  expect text_of(tab, "#deed") == "Hint: Dance for Daisy." and tab.is_disabled("Undo")
  for key in ["enter", "u"] { tab.press(key) }
  expect moment_of(tab) == "Moment 1 of 11 | 0 | 0"
  tab.press("end")
  expect tab.is_enabled("Undo")
}

test "a finger can step and preview, and its choice doesn't outlast the moment" {
  tab = open_saved(1, "friend", oak_victory[..7])
  tab.resize(360, 800)
  laurel = bee(id_of("Laurel"))
  tab.tap(laurel)
  expect tab.is_visible("Tap her to go.")
  place = tab.bounding_box("Back")
  tab.tap("Back")
  for _ in 0..2 { tab.tap(bee(id_of("Camellia"))) }
  expect text_of(tab, "#moment, #deed") == "Moment 10 of 11 | Dance for Camellia."
  expect not tab.is_visible("Tap her to go.")
  expect tab.bounding_box("Back") == place and not tab.overflows_horizontally(css("html"))
  tab.tap("Last")
  tab.tap(laurel)
  expect moment_of(tab) == "Moment 11 of 11 | 7 | 8"
}

test "a new game that's started while looking back is played as usual" {
  tab = open_saved(1, "friend", oak_victory)
  go_to(tab, 5)
  playing.start_game(tab, 1, "friend")
  tab.click(bee(21))
  expect moment_of(tab) == "Moment 2 of 2 | 1 | 0"
}

test "whatever is pressed while looking back, the game and what's kept stay as they were" {
  set_time_limit(3m)

  // The keen scout has the next move, and would make it if the game didn't wait.
  tab = open_saved(1, "keen", oak_victory[..9])
  (before, end) = (all_kept(tab), moment_of(tab))
  tab.press(",")
  var rng = random.new(1)
  for _ in 0..80 {
    match rng.below(6) {
      0 => tab.press(["home", ",", ",", "u"][rng.below(4)])
      1 | 2 => if text_of(tab, "#moment") != "Moment 13 of 14" { tab.press(".") }
      3 => for key in ["h", "enter"] { tab.press(key) }
      4 => tab.fire_event(bee(rng.below(bee_count)), "click")
      else => wait(2s)
    }

    expect all_kept(tab) == before and text_of(tab, "#moment").ends_with(" of 14")
  }

  tab.press("end")
  expect moment_of(tab) == end
}

test "playing on drops the later moves, and the game goes on from there and is kept" {
  tab = open_saved(1, "friend", oak_victory)
  go_to(tab, 8)
  tab.click("Play on from here")
  expect moment_of(tab) == "Moment 8 of 8 | 5 | 4" and not tab.is_visible("Play on from here")
  expect moment_of(open_for_two()) == "Moment 8 of 8 | 5 | 4"
  play_out(tab, [id_of("Hazel")])
  tab.reload()
  expect moment_of(tab) == "Moment 10 of 10 | 7 | 7" and text_of(tab, "#round") == "Round 4 of 24"
}

test "playing on is offered at just the earlier moments when a person had the move" {
  rival = each("friend", "keen")
  tab = open_saved(1, rival, oak_victory[..7])
  var offered = List<Int>()
  for moment in reverse 1..=11 {
    if tab.is_visible("Play on from here") { offered.insert(0, moment) }
    tab.press(",")
  }

  expect offered == if rival == "friend" { [1, 2, 4, 5, 7, 8, 10] } else { [1, 5, 7] }
}

test "a tap while looking back isn't the first tap of the game that's resumed" {
  tab = open_saved(1, "friend", oak_victory)
  tab.tap("First")
  tab.tap(bee(21))
  tab.tap("Play on from here")
  tab.tap(bee(21))
  expect moment_of(tab) == "Moment 1 of 1 | 0 | 0" and tab.is_visible("Tap her to go.")
}
