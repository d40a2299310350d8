import random
import test_tabs { BrowserTab, css, open_tab, wait }
import ./cluster { bee_count }
import ./playing {
  bee, bees_with, id_of, kept_moves, open_against, open_for_two, open_saved, play_out, text_of,
}
import ./words

with test_tabs

test "pointing at a bee shows who'd join and when, without playing" {
  tab = open_for_two()
  tab.hover(bee(13))
  expect bees_with(tab, " .prospect.oak") == [13, 21, 28]
  expect text_of(tab, ".prospect text") == "+1 | +2"
  expect text_of(tab, "#deed") == "Dance for Daisy."
  expect text_of(tab, "#outlook") == "Left alone after that, the Oak peaks at 3 in round 2."
  expect text_of(tab, ".tally b") == "0 | 0"
  tab.hover(bee(24))
  expect tab.count(css(".prospect")) == 0
  expect text_of(tab, "#advice")
    == "Jasmine needs 2 dancing neighbors. She has none. Your scout can't get to her this turn."
}

test "a stop signal is previewed with a cross" {
  tab = open_for_two()
  play_out(tab, [14, 19, 17, 15, 15, 18, 19])
  tab.hover(bee(17))
  expect bees_with(tab, " .cross") == [17]
}

test "a finger's first tap previews a move, and only a second on the same bee plays it" {
  tab = open_for_two()
  tab.tap(bee(13))
  tab.tap(bee(21))
  expect text_of(tab, "#deed") == "Dance for Holly." and text_of(tab, ".tally b") == "0 | 0"
  tab.tap(bee(21))
  expect bees_with(tab, " .dancing") == [21]
}

test "the arrows move among the bees, and Enter plays" {
  tab = open_for_two()
  tab.focus(bee(13))
  for key in ["left", "right", "up"] { tab.press(key) }
  expect text_of(tab, "#deed") == "Dance for Bryony."
  tab.press("enter")
  wait(1s)
  expect bees_with(tab, " .dancing") == [7]
}

test "a bee that's only pointed at, focused or hinted is never played" {
  tab = open_against(each("keen", "friend"))
  for id in [13, 21, 24] {
    tab.hover(bee(id))
    tab.focus(bee(id))
    for key in ["left", "right", "up", "down", "h", "escape", "tab"] { tab.press(key) }
    tab.hover(css("h1"))
  }

  wait(5s)
  expect text_of(tab, ".tally b") == "0 | 0" and tab.is_disabled("Undo")
}

fn tap_new_game(tab: BrowserTab, cluster: Int) {
  tab.tap("New game")
  tab.type(css("#seed"), "{cluster}")
  tab.tap("Start")
}

test "a new game forgets the bee that a finger chose, even on the same cluster" {
  tab = open_against("keen")
  tab.tap(bee(id_of("Holly")))
  tap_new_game(tab, each(2, 1))
  expect tab.count(css("#deed, .prospect, .subject")) == 0
  tab.tap(bee(id_of("Holly")))
  expect text_of(tab, "#deed") == "Dance for Holly." and text_of(tab, ".tally b") == "0 | 0"
}

test "Undo forgets the bee that a finger chose" {
  tab = open_against("keen")
  for _ in 0..2 { tab.tap(bee(id_of("Holly"))) }
  wait(3s)
  advice = text_of(tab, "#advice")
  tab.tap(bee(id_of("Daisy")))
  tab.tap("Undo")
  expect tab.count(css("#deed, .prospect, .subject")) == 0
  tab.tap(bee(id_of("Daisy")))
  expect text_of(tab, "#deed") == "Dance for Daisy." and text_of(tab, ".tally b") == "0 | 0"
  expect advice.ends_with(" Tap a lit bee to see what would follow.")
}

test "a tap during the rival's turn doesn't count as the first tap of the player's" {
  tab = open_against("keen")
  for _ in 0..3 { tab.tap(bee(id_of("Holly"))) }
  wait(3s)
  tab.tap(bee(id_of("Holly")))
  expect text_of(tab, "#deed") == "Keep Holly dancing."
}

test "one tap takes a hint that was just asked for, but not one that Undo brought back" {
  tab = open_for_two()
  tab.tap("Hint")
  tab.tap(css(".hinted"))
  expect text_of(tab, ".tally b") == "1 | 0"
  tab.tap("Undo")
  expect not tab.is_visible("Tap her to go.")
  tab.tap(css(".hinted"))
  expect text_of(tab, ".tally b") == "0 | 0" and tab.is_visible("Tap her to go.")
  tab.tap(css(".hinted"))
  expect text_of(tab, ".tally b") == "1 | 0"
}

test "a hint from a game between friends isn't offered on the computer's turn" {
  tab = open_for_two()
  tab.click(bee(21))
  tab.click("Hint")
  expect tab.count(css(".hinted")) == 1
  tab.click("New game")
  tab.click(css("input[value=keen]"))
  tab.type(css("#seed"), "1")
  tab.click("Start")
  tab.click(bee(21))
  tab.hover(css("h1"))
  expect text_of(tab, "#headline") == "Your rival is thinking…"
  expect tab.count(css(".hinted, #deed, .prospect")) == 0
}

test "a finger is told to tap, wherever it touched, and a mouse to point" {
  tab = open_for_two()
  play_out(tab, [21, 12])
  tab.tap("How to play")
  expect tab.has_text(css(".help"), "Tap a lit bee for a preview")
  tab.tap("Back to the swarm")
  expect text_of(tab, "#advice").ends_with(" Tap a lit bee to see what would follow.")
  tab.click("How to play")
  expect tab.has_text(css(".help"), "Point at a lit bee for a preview")
  tab.click("Back to the swarm")
  expect text_of(tab, "#advice").ends_with(" Point at a lit bee to see what would follow.")
}

test "after a touch, Tab still previews the bee that Enter would go to" {
  tab = open_for_two()
  tab.tap(bee(id_of("Holly")))
  tab.tap("How to play")
  tab.press("escape")
  tab.press("tab")
  expect tab.is_focused(bee(id_of("Acacia"))) and text_of(tab, "#deed") == "Dance for Acacia."
}

// With only two bees, taps often fall on the same one. Daisy is also the first hint.
type Gesture = holly | daisy | hint | undo | undo_key | new_game | pause

// Taps are the likeliest, so that there are often moves to undo.
const gestures: List<Gesture> = Gesture.all + [Gesture.holly, :daisy, :holly, :daisy, :pause]

test "a tap plays just the bee that was chosen since the game last changed" {
  set_time_limit(5m)
  tab = open_against("keen")
  tap_new_game(tab, 1)

  // Touch needs Chromium, where one long walk is far quicker than many generated ones.
  var rng = random.new(1), chosen: Int? = none
  for _ in 0..300 {
    gesture = gestures[rng.below(gestures.size)]
    (saved, is_own_turn) = (tab.stored(:local, "game/1/keen"), tab.is_enabled("Hint"))
    match gesture {
      :holly | :daisy => {
        id = id_of(if gesture == :holly { "Holly" } else { "Daisy" })
        should_play = chosen == id and tab.count(css("#bee-{id}.choice")) == 1
        tab.tap(bee(id))
        expect (tab.stored(:local, "game/1/keen") != saved) == should_play
        chosen = if should_play { none } else { id }
      }
      :hint => if is_own_turn {
        tab.tap("Hint")
        chosen = bees_with(tab, ".hinted").first()
      }
      :undo | :undo_key => if tab.is_enabled("Undo") {
        if gesture == :undo { tab.tap("Undo") } else { tab.press("u") }
        chosen = none
      }
      :new_game => {
        tap_new_game(tab, 1)
        chosen = none
      }
      :pause => {
        wait(3s)
        if not is_own_turn { chosen = none }
      }
    }

    if chosen is none { expect tab.count(css(".subject")) == 0 }
  }
}

fn focused_bee(tab: BrowserTab) -> Text? {
  if tab.count(css(".bee:focus")) == 0 { none } else { tab.attribute(css(".bee:focus"), "id") }
}

test "whatever was used before, the bee that a key moves the focus to is the one described" {
  set_time_limit(3m)
  tab = open_for_two()
  places = [bee(id_of("Holly")), bee(id_of("Jasmine")), css("h1"), css("#headline"), "Hint"]
  var rng = random.new(1), arrivals = 0
  for _ in 0..40 {
    place = places[rng.below(places.size)]
    if rng.below(3) > 0 { tab.tap(place) } else { tab.hover(place) }
    key = ["tab", "shift+tab", "left", "down"][rng.below(4)]
    for _ in 0..4 {
      before = focused_bee(tab)
      tab.press(key)
      if focused_bee(tab) is none or focused_bee(tab) == before { continue }
      expect tab.count(css(".subject:focus")) == 1
      arrivals += 1
    }
  }

  expect arrivals >= 20
}

test "H moves the focus to the hinted bee, and Enter then goes to her" {
  tab = open_for_two()
  tab.focus(bee(id_of("Holly")))
  tab.press("h")
  expect tab.is_focused(bee(id_of("Daisy"))) and text_of(tab, ".tally b") == "0 | 0"
  expect text_of(tab, "#advice").starts_with("Hint: Dance for Daisy.")
  tab.press("enter")
  expect text_of(tab, "#last-move") == "The Oak's scout danced for Daisy."
}

test "a key that's held on the Hint button moves the focus, and doesn't play" {
  (tab, key) = (open_tab("/?cluster=4&rival=friend"), each("enter", "space"))
  tab.focus("Hint")
  tab.key_down(key)
  for _ in 0..3 { tab.key_repeat(key) }
  if key == "enter" { expect tab.is_focused(bee(id_of("Erica"))) }
  tab.key_up(key)
  expect tab.is_focused(bee(id_of("Erica"))) and text_of(tab, ".tally b") == "0 | 0"
  tab.press("enter")
  expect text_of(tab, "#last-move") == "The Oak's scout danced for Erica."
}

test "with no hint to give, H leaves the focus where it is" {
  tab = open_against("keen")
  tab.press("h")
  tab.press_in(bee(id_of("Holly")), "enter")
  tab.press("h")
  expect text_of(tab, "#headline") == "Your rival is thinking…"
  wait(5s)
  expect tab.is_focused(bee(id_of("Holly")))
}

test "a hint by mouse or finger leaves the focus on the button" {
  tab = open_for_two()
  if each(true, false) { tab.click("Hint") } else { tab.tap("Hint") }
  expect tab.is_focused("Hint") and text_of(tab, "#deed") == "Hint: Dance for Daisy."
}

test "one tap still takes a hint that a key asked for" {
  tab = open_for_two()
  tab.press("h")
  tab.tap(css(".hinted"))
  expect bees_with(tab, " .dancing") == [id_of("Daisy")]
}

test "whatever came before, a hint by keyboard plays nobody, and Enter then takes it" {
  set_time_limit(3m)
  tab = open_for_two()
  var rng = random.new(1)
  for _ in 0..40 {
    if tab.is_disabled("Hint") { tab.click("Undo") }
    other = bee(rng.below(bee_count))
    match rng.below(6) {
      0 => tab.tap(other)
      1 => tab.hover(other)
      2 => tab.focus(other)
      3 => tab.tap("Hint")
      4 => tab.press("u")
      else => for key in ["h", "left"] { tab.press(key) }
    }

    before = tab.stored(:local, "game/1/friend")
    key = ["h", "enter", "space"][rng.below(3)]
    if key != "h" { tab.focus("Hint") }
    tab.key_down(key)
    for _ in 0..rng.below(3) { tab.key_repeat(key) }
    tab.key_up(key)
    expect tab.stored(:local, "game/1/friend") == before
    expect text_of(tab, "#advice").starts_with("Hint: ")

    [advised] = bees_with(tab, ".hinted") else panic("there should be one hint")
    tab.press("enter")
    expect tab.stored(:local, "game/1/friend") != before
    expect text_of(tab, "#last-move").contains(" {words.name_of(advised)}")
    wait(1s)
  }
}

fn is_unplayed(tab: BrowserTab) -> Bool { text_of(tab, "#moment") == "Moment 1 of 1" }

test "a key's bee stays previewed when the page scrolls under a resting mouse" {
  tab = open_for_two()
  tab.resize(each(960, 600), 1000)
  tab.scroll_by(bee(id_of("Erica")), 0.0, 2000.0)
  wait(1s)
  tab.press("h")
  wait(1s)
  expect text_of(tab, "#deed") == "Hint: Dance for Daisy."
  tab.press("enter")
  expect text_of(tab, "#last-move") == "The Oak's scout danced for Daisy."
}

test "a key's bee outlasts a dialog but not a move of the mouse, and Enter then only previews her" {
  tab = open_for_two()
  tab.resize(1280, 800)
  tab.hover(bee(id_of("Erica")))
  for key in ["h", "?", "escape"] { tab.press(key) }
  wait(1s)
  expect text_of(tab, "#deed") == "Hint: Dance for Daisy."
  tab.hover(bee(id_of("Acacia")))
  expect text_of(tab, "#deed") == "Dance for Acacia."
  tab.press("enter")
  expect is_unplayed(tab) and text_of(tab, "#deed") == "Hint: Dance for Daisy."
  tab.press("enter")
  expect text_of(tab, "#last-move") == "The Oak's scout danced for Daisy."
}

test "Space doesn't play the bee who was last clicked once the mouse has left her" {
  tab = open_against("keen")
  tab.click(bee(id_of("Holly")))
  wait(5s)
  tab.hover(each(bee(id_of("Erica")), css("h1")))
  tab.press("space")
  expect text_of(tab, "#moment, #deed, .tally b") == "Moment 5 of 5 | Keep Holly dancing. | 2 | 3"
  tab.click(bee(id_of("Erica")))
  expect text_of(tab, "#last-move") == "The Oak's scout danced for Erica."
}

fn previewed_bee(tab: BrowserTab) -> Int? {
  words_said = text_of(tab, "#deed").replace(".", "").replace(",", "").words().list()
  words_said.filter_map(word => words.bee_named(word)).first().map(id => Int(id))
}

test "whatever came before, a key plays only the previewed bee, and keeps the one it reached" {
  set_time_limit(5m)
  tab = open_for_two()

  // The board is taller than this window, so keys scroll it under the mouse.
  tab.resize(700, 500)
  var rng = random.new(1), by_key: Text? = none, plays = 0, refusals = 0
  for _ in 0..100 {
    if tab.is_disabled("Hint") { tab.press("u") }
    (focus, shown) = (focused_bee(tab), previewed_bee(tab))
    earlier = kept_moves(tab, :friend)
    match rng.below(10) {
      0..=2 => {
        choices = bees_with(tab, ".choice")
        other = bee(choices[rng.below(choices.size)])
        match rng.below(6) {
          0 => tab.click(other)
          1 => tab.tap(other)
          2 => tab.hover(css("h1"))
          else => tab.hover(other)
        }

        by_key = none
      }
      3..=4 => {
        tab.press(["h", "tab", "shift+tab", "left", "right", "up", "down"][rng.below(7)])
        if focused_bee(tab) is some(now) and now != focus { by_key = now }
      }
      5 => tab.press(["pagedown", "pageup"][rng.below(2)])
      6 => for key in ["?", "escape"] { tab.press(key) }
      else => if focus is some(id) {
        tab.press(["enter", "space"][rng.below(2)])
        if shown is some(target) and id == "bee-{target}" {
          expect kept_moves(tab, :friend) == earlier + [target]
          plays += 1
        } else {
          expect kept_moves(tab, :friend) == earlier
          refusals += 1
        }

        by_key = id
      }
    }

    wait(1s)
    if by_key is some(id) { expect tab.count(css("#{id}.subject")) == 1 }
  }

  expect plays >= 5 and refusals >= 5
}

test "a key's bee stays previewed when Tab leaves the board, until another moment is shown" {
  tab = open_saved(1, "friend", [21, 12, 19])
  tab.focus(bee(id_of("Holly")))
  tab.focus("First")
  expect text_of(tab, "#deed") == "Keep Holly dancing."
  tab.press("enter")
  expect tab.count(css("#deed, .subject")) == 0
}

test "the least move of the mouse takes the preview back, even within a bee's cell" {
  tab = open_for_two()

  // Erica is at (285, 300).
  tab.point_at(css(".board"), 285.0, 300.0)
  tab.press("h")
  tab.point_at(css(".board"), 285.0, 300.0)
  expect text_of(tab, "#deed") == "Hint: Dance for Daisy."
  tab.point_at(css(".board"), 289.0, 300.0)
  expect text_of(tab, "#deed") == "Dance for Erica."

  // Daisy still has the focus, and H reaches her again.
  tab.press("h")
  tab.point_at(css(".board"), 289.0, 300.0)
  expect text_of(tab, "#deed") == "Hint: Dance for Daisy."
}
