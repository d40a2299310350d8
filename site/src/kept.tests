import random
import test_tabs { BrowserTab, open_blank_tab, open_tab, wait }
import ./playing { bees_with, bee, id_of, open_after, open_for_two, start_game, text_of }

with test_tabs

const game_a = "Acacia Borage Dahlia Fennel Freesia Clover Camellia"
const game_a_shown = "Round 4 of 24 | Hollow Oak to move | 7 | 8"
const holly = id_of("Holly")

fn shown(tab: BrowserTab) -> Text { text_of(tab, "#round, #headline, .tally b") }

fn counts(tab: BrowserTab) -> Text { text_of(tab, ".tally b") }

test "a move on another cluster leaves a game alone, and the last to change is opened" {
  first = open_after(1, game_a)
  second = open_after(2, "Holly")
  first.reload()
  expect shown(first) == game_a_shown
  first.click("Undo")
  expect shown(first) == "Round 4 of 24 | Bell Tower to move | 7 | 7"
  second.reload()
  expect counts(second) == "1 | 0"
  third = open_tab("/")
  expect third.address() == "/?cluster=1&rival=friend" and counts(third) == "7 | 7"
}

test "a game outlasts another rival's and a new game elsewhere, but not its own new game" {
  tab = open_after(1, game_a)
  tab.visit("/?cluster=1&rival=keen")
  expect counts(tab) == "0 | 0"
  tab.click(bee(holly))
  start_game(tab, 3, "friend")
  tab.visit("/?cluster=1&rival=friend")
  expect shown(tab) == game_a_shown
  start_game(tab, 1, "friend")
  tab.reload()
  expect counts(tab) == "0 | 0"
}

test "looking at a game doesn't make it the latest, and a reload stays on the one that opened" {
  _ = open_after(1, game_a)
  second = open_tab("/?cluster=2&rival=friend")
  newest = open_tab("/")
  expect shown(newest) == game_a_shown and newest.address() == "/?cluster=1&rival=friend"
  second.click(bee(holly))
  newest.reload()
  expect shown(newest) == game_a_shown
}

// Opens a tab in a browser that holds only game A, as it was kept when the page kept one game.
fn open_with_sole_game(address: Str) -> BrowserTab {
  tab = open_blank_tab()
  tab.store(:local, "game", `{"setup":{"seed":1,"rival":"friend"},"targets":[0,5,12,15,17,10,8]}`)
  tab.visit(address)
  tab
}

test "the one game that the page used to keep survives a move in another" {
  open_with_sole_game("/?cluster=2&rival=friend").click(bee(holly))
  expect shown(open_for_two()) == game_a_shown
}

type Step = move | undo | new_game | reload | follow_link | open_plain

// Moves are the likeliest, so that there are often games to lose.
const steps: List<Step> = Step.all + [Step.move, :move, :follow_link]

// Two of these share a cluster, and two share a rival.
const setups: List<(Int, Text)> = [(1, "friend"), (1, "keen"), (11, "friend")]

fn link_to(setup: (Int, Text)) -> Text { "/?cluster={setup.0}&rival={setup.1}" }

fn position(tab: BrowserTab) -> Text { text_of(tab, "#round, #last-move, .tally b") }

test "whatever three tabs do, each game opens as the last one to change it left it" (seed: u8) {
  set_time_limit(3m)
  tabs = setups.map(setup => open_tab(link_to(setup)))
  fresh = position(tabs[0])

  // The model is what each address showed after its last change, and which of them changed last.
  var left = Map<Text, Text>(), latest: Text? = none, rng = random.new(seed)
  for _ in 0..40 {
    tab = tabs[rng.below(tabs.size)]
    (step, setup) = (steps[rng.below(steps.size)], setups[rng.below(setups.size)])
    if step == :undo and tab.is_disabled("Undo") { continue }
    address = match step {
      :move | :undo | :reload => tab.address()
      :new_game | :follow_link => link_to(setup)
      :open_plain => copy latest else continue
    }

    match step {
      :move => {
        choices = bees_with(tab, ".choice")
        if choices.is_empty() { continue }
        tab.press_in(bee(choices[rng.below(choices.size)]), "enter")
      }
      :undo => tab.click("Undo")
      :new_game => start_game(tab, setup.0, setup.1)
      :reload => tab.reload()
      :follow_link => tab.visit(address)
      :open_plain => tab.visit("/")
    }

    wait(5s)
    if step == :new_game { expect position(tab) == fresh }
    if step is :move | :undo | :new_game {
      left[address] = position(tab)
      latest = address
    } else {
      expect position(tab) == (left.get(address) else fresh)
    }

    expect tab.address() == address
  }

  for address, last_seen in left { expect position(open_tab(address)) == last_seen }
}
