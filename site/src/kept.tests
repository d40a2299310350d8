import random
import test_tabs { BrowserTab, css, open_blank_tab, open_tab, wait }
import ./playing {
  bees_with, oak_victory, open_against, play_out, bee, id_of, open_after, open_for_two, start_game,
  text_of,
}

with test_tabs

const game_a = "Acacia Borage Dahlia Fennel Freesia Clover Camellia"
const game_a_shown = "Round 4 of 24 | Hollow Oak to move | 7 | 8"
const holly = id_of("Holly")

fn shown(tab: BrowserTab) -> Text { text_of(tab, "#round, #headline, .tally b") }

fn counts(tab: BrowserTab) -> Text { text_of(tab, ".tally b") }

test "a move on another cluster leaves a game alone, and the last to change is opened" {
  set_time_limit(120s)
  first = open_after(1, game_a)
  second = open_after(2, "Holly")
  first.reload()
  expect shown(first) == game_a_shown
  first.click("Undo")
  expect shown(first) == "Round 4 of 24 | Bell Tower to move | 7 | 7"
  second.reload()
  expect counts(second) == "1 | 0"
  third = open_tab("/")
  expect third.address() == "/?cluster=1&rival=friend" and counts(third) == "7 | 7"
}

test "a game outlasts another rival's and a new game elsewhere, but not its own new game" {
  set_time_limit(120s)
  tab = open_after(1, game_a)
  tab.visit("/?cluster=1&rival=keen")
  expect counts(tab) == "0 | 0"
  tab.click(bee(holly))
  start_game(tab, 3, "friend")
  tab.visit("/?cluster=1&rival=friend")
  expect shown(tab) == game_a_shown
  start_game(tab, 1, "friend")
  tab.reload()
  expect counts(tab) == "0 | 0"
}

test "looking at a game doesn't make it the latest, and a reload stays on the one that opened" {
  set_time_limit(120s)
  _ = open_after(1, game_a)
  second = open_tab("/?cluster=2&rival=friend")
  newest = open_tab("/")
  expect shown(newest) == game_a_shown and newest.address() == "/?cluster=1&rival=friend"
  second.click(bee(holly))
  newest.reload()
  expect shown(newest) == game_a_shown
}

// Opens a tab in a browser that holds only game A, as it was kept when the page kept one game.
fn open_with_sole_game(address: Str) -> BrowserTab {
  tab = open_blank_tab()
  tab.store(:local, "game", `{"setup":{"seed":1,"rival":"friend"},"targets":[0,5,12,15,17,10,8]}`)
  tab.visit(address)
  tab
}

test "the one game that the page used to keep survives a move in another" {
  open_with_sole_game("/?cluster=2&rival=friend").click(bee(holly))
  expect shown(open_for_two()) == game_a_shown
}

test "the one game that the page used to keep is the latest at first, and can be replaced" {
  tab = open_with_sole_game("/")
  expect shown(tab) == game_a_shown and tab.address() == "/?cluster=1&rival=friend"
  start_game(tab, 1, "friend")
  expect counts(open_for_two()) == "0 | 0"
}

test "a surprise cluster is named in the address, and nothing is kept until a move is made" {
  tab = open_tab(each("/", "/?rival=keen", "/?cluster=0&rival=wasp"))
  (address, thresholds) = (tab.address(), text_of(tab, ".threshold"))
  expect address.starts_with("/?cluster=") and address.ends_with("&rival=drowsy")
  expect tab.stored_keys(:local).is_empty()
  open_for_two().press_in(bee(holly), "enter")
  tab.reload()
  expect tab.address() == address and text_of(tab, ".threshold") == thresholds
}

test "a finished game opens as it ended, and Replay starts it afresh" {
  set_time_limit(120s)
  play_out(open_for_two(), oak_victory)
  _ = open_after(2, "Holly")
  tab = open_for_two()
  expect shown(tab) == "The swarm flies to the Hollow Oak! | 18 | 9"
  tab.click("Replay this one")
  expect counts(open_tab("/")) == "0 | 0"
}

test "two tabs on one setup play the same game" {
  (first, second) = (open_for_two(), open_for_two())
  first.press_in(bee(holly), "enter")
  expect bees_with(second, " .dancing") == [holly]
  second.press_in(bee(12), "enter")
  for tab in [first, second, open_for_two()] {
    expect bees_with(tab, " .dancing.tower") == [12] and bees_with(tab, " .dancing.oak").has(holly)
  }
}

test "rivals who move in three tabs at the same moment each have their moves kept" {
  tabs = [1, 2, 3].map(cluster => open_tab("/?cluster={cluster}&rival=keen"))
  for tab in tabs { tab.press_in(bee(holly), "enter") }
  wait(5s)
  for tab in tabs {
    expect position(tab).starts_with("Round 2 of 24 | The Tower's scout")
    expect position(open_tab(tab.address())) == position(tab)
  }
}

test "a game that's opened becomes the latest if the computer then moves" {
  tab = open_against("keen")
  tab.press_in(bee(holly), "enter")
  tab.visit("/?cluster=2&rival=friend")
  tab.press_in(bee(holly), "enter")
  tab.visit("/?cluster=1&rival=keen")
  expect open_tab("/").address() == "/?cluster=2&rival=friend"
  wait(1s)
  expect open_tab("/").address() == "/?cluster=1&rival=keen"
}

test "damage to one key spoils no other game" {
  tabs = [1, 2].map(cluster => open_tab("/?cluster={cluster}&rival=friend"))
  for tab in tabs { tab.press_in(bee(holly), "enter") }
  key = each("game/2/friend", "latest", "game")
  tabs[0].store(:local, key, each("buzz", "null", `{"setup":{"seed":1,"rival":"friend"}}`))
  for tab in tabs { tab.reload() }
  expect counts(tabs[0]) == "1 | 0"
  expect counts(tabs[1]) == if key == "game/2/friend" { "0 | 0" } else { "1 | 0" }
  expect open_tab("/").count(css(".bee")) == 43
}

test "when a game can't be kept, the page says so and plays on" {
  tab = open_against("keen")
  tab.set_storage_full(true)
  tab.press_in(bee(holly), "enter")
  expect text_of(tab, "[role=alert]").starts_with("Your changes couldn't be saved on this device.")
  wait(5s)
  expect text_of(tab, "#round, [aria-current=step]") == "Round 2 of 24 | You"
  expect tab.count(css("[role=alert]")) == 1
}

// Starts a game between friends from the dialog, with the cluster left blank.
fn start_surprise(tab: BrowserTab) -> Text {
  tab.click("New game")
  tab.click("Start")
  tab.address()
}

test "a surprise never starts over a kept game, while any cluster is free" {
  set_time_limit(3m)

  // Only clusters 3 to 5 are free. Game A is on 1, and the game on 2 has been won.
  tab = open_with_sole_game("/?cluster=2&rival=friend")
  for seed in 2..=9999 {
    if 3 <= seed <= 5 { continue }
    targets: List<Int> = if seed == 2 { [7, 11, 18, 15, 30, 31, 38, 34, 36] } else { [13] }
    game = Saved { setup: Setup { seed, rival: :friend }, targets }
    tab.store(:local, "game/{seed}/friend", json.encode(game), is_heard: false)
  }

  tab.reload()
  tab.click("Another swarm")
  started = [tab.address(), start_surprise(tab), start_surprise(tab)]
  expect started.sorted() == [3, 4, 5].map(cluster => link_to((cluster, "friend")))

  // With none free, a new game still starts, after a yes.
  tab.press_in(bee(13), "enter")
  _ = start_surprise(tab)
  tab.click("Replace it")
  expect counts(tab) == "0 | 0"
}

type Step = move | undo | new_game | reload | follow_link | open_plain

// Moves are the likeliest, so that there are often games to lose.
const steps: List<Step> = Step.all + [Step.move, :move, :follow_link]

// Two of these share a cluster, and two share a rival.
const setups: List<(Int, Text)> = [(1, "friend"), (1, "keen"), (11, "friend")]

fn link_to(setup: (Int, Text)) -> Text { "/?cluster={setup.0}&rival={setup.1}" }

fn position(tab: BrowserTab) -> Text { text_of(tab, "#round, #last-move, .tally b") }

test "whatever three tabs do, each game opens as the last one to change it left it" {
  set_time_limit(3m)
  tabs = setups.map(setup => open_tab(link_to(setup)))
  fresh = position(tabs[0])

  // The model is what each address showed after its last change, and which of them changed last.
  var left = Map<Text, Text>(), latest: Text? = none, rng = random.new(each(1..=2))
  for _ in 0..40 {
    tab = tabs[rng.below(tabs.size)]
    (step, setup) = (steps[rng.below(steps.size)], setups[rng.below(setups.size)])
    if step == :undo and tab.is_disabled("Undo") { continue }
    address = match step {
      :move | :undo | :reload => tab.address()
      :new_game | :follow_link => link_to(setup)
      :open_plain => copy latest else continue
    }

    match step {
      :move => {
        choices = bees_with(tab, ".choice")
        if choices.is_empty() { continue }
        tab.press_in(bee(choices[rng.below(choices.size)]), "enter")
      }
      :undo => tab.click("Undo")
      :new_game => {
        should_ask = address != tab.address() and (left.get(address) else fresh) != fresh
        start_game(tab, setup.0, setup.1)
        if should_ask { tab.click("Replace it") }
      }
      :reload => tab.reload()
      :follow_link => tab.visit(address)
      :open_plain => tab.visit("/")
    }

    wait(5s)
    if step == :new_game { expect position(tab) == fresh }
    if step is :move | :undo | :new_game {
      left[address] = position(tab)
      latest = address
    } else {
      expect position(tab) == (left.get(address) else fresh)
    }

    expect tab.address() == address
  }

  for address, last_seen in left { expect position(open_tab(address)) == last_seen }
}
