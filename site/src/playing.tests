// Steps and questions that the page tests share.
import json
import test_tabs { BrowserTab, css, open_tab, wait }
import ./cluster { bee_count }
import ./saved { Saved }
import ./setup { Rival, Setup }
import ./words

// Opens cluster 1 for two players. On its left edge are two linked pairs of bees who each need one
// dancing neighbor: 21 and 28, and 34 and 39. Their mirror images are 27 and 33, and 38 and 42.
pub fn open_for_two() -> BrowserTab { open_against("friend") }

pub fn open_against(rival: Str) -> BrowserTab { open_tab("/?cluster=1&rival={rival}") }

pub fn bee(id: Int) -> Text { css("#bee-{id}") }

// Clicks each bee in turn, leaving time for the swarm to respond.
pub fn play_out(tab: BrowserTab, targets: [Int]) {
  for target in targets {
    tab.click(bee(target))
    wait(1s)
  }

  // A pointer that's left on a bee would preview the next move.
  tab.hover(css("h1"))
}

pub fn id_of(name: Str) -> Int {
  List.filled_by(bee_count, id => words.name_of(id)).find(name) else panic("no bee has that name")
}

// Opens a game between friends, and plays moves that are listed as in "Holly Iris".
pub fn open_after(cluster: Int, moves: Str) -> BrowserTab {
  tab = open_tab("/?cluster={cluster}&rival=friend")
  play_out(tab, moves.words().list().map(name => id_of(name)))
  tab
}

// Opens a game after the given moves, which may be ones that the rival wouldn't have made.
pub fn open_saved(cluster: Int, rival: Str, targets: [Int]) -> BrowserTab {
  tab = open_tab("/?cluster={cluster}&rival={rival}")
  moves = targets.map(id => "{id}").join(",")
  tab.store(
    :local,
    "game/{cluster}/{rival}",
    "\{\"setup\":\{\"seed\":{cluster},\"rival\":\"{rival}\"},\"targets\":[{moves}]}",
  )
  tab.reload()
  tab
}

pub fn start_game(tab: BrowserTab, cluster: Int, rival: Str) {
  tab.click("New game")
  tab.click(css("input[value={rival}]"))
  tab.type(css("#seed"), "{cluster}")
  tab.click("Start")
}

// The rival is given by her title, as in "Keen scout".
pub fn change_to(tab: BrowserTab, rival: Str) {
  tab.click("Change rival")
  tab.click(rival)

  // The dialog leaves the pointer over a bee, whom the advice would describe.
  tab.hover(css("h1"))
}

// The bees that match the end of a selector, such as ".choice" or " .resting".
pub fn bees_with(tab: BrowserTab, selector: Str) -> List<Int> {
  List.filled_by(bee_count, id => id).filter(id => tab.count(css("#bee-{id}{selector}")) > 0)
}

pub fn text_of(tab: BrowserTab, selector: Str) -> Text { tab.texts(css(selector)).join(" | ") }

// Both scouts' moves in a game on cluster 1 that the Oak wins by 18 to 9, at the end of round 5.
pub const oak_victory = [0, 5, 12, 15, 17, 10, 8, 26, 37, 23]

// Three rounds on cluster 101, after which the Tower has 6 dancers, and then 5, 4, 2, 1 and 1.
pub const tower_decline = "Acacia Lilac Laurel Erica Bryony Sorrel"

// The moment that's on show, and the Oak's and the Tower's head counts.
pub fn moment_of(tab: BrowserTab) -> Text { text_of(tab, "#moment, .tally b") }

// Steps to a moment, counting from 1 as the page does.
pub fn go_to(tab: BrowserTab, moment: Int) {
  tab.press("home")
  for _ in 1..moment { tab.press(".") }
}

// Everything that the browser keeps for the page.
pub fn all_kept(tab: BrowserTab) -> List<(Text, Text?)> {
  tab.stored_keys(:local).sorted().map(key => (key, tab.stored(:local, key)))
}

// The moves that are kept for a rival on cluster 1.
pub fn kept_moves(tab: BrowserTab, rival: Rival) -> List<Int> {
  text = tab.stored(:local, "game/1/{rival.name}") else return []
  json.decode<Saved>(text).targets
}

// Changes the game on cluster 1 as another page would, while this one is frozen and can't hear.
pub fn keep_unheard(tab: BrowserTab, rival: Rival, targets: [Int]) {
  game = Saved { setup: Setup { seed: 1, rival }, targets }
  tab.store(:local, "game/1/{rival.name}", json.encode(game), is_heard: false)
}

// The moves of `oak_victory` as a link has them, and the first seven of those.
pub const game_a_moves = "Acacia-Borage-Dahlia-Fennel-Freesia-Clover-Camellia"
pub const game_b_moves = "{game_a_moves}-Laurel-Sage-Ivy"

pub fn open_shared(cluster: Int, rival: Str, moves: Str) -> BrowserTab {
  open_tab("/?cluster={cluster}&rival={rival}&moves={moves}")
}
