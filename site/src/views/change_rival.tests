import random
import test_tabs { BrowserTab, css, open_tab, wait }
import ../playing {
  all_kept, bee, bees_with, change_to, game_a_moves, go_to, id_of, kept_moves, moment_of,
  oak_victory, open_after, open_against, open_saved, open_shared, play_out, text_of,
}

with test_tabs

fn open_game_a() -> BrowserTab { open_saved(1, "friend", oak_victory[..7]) }

// The moves in the link that's copied.
fn copied_moves(tab: BrowserTab) -> Text {
  tab.click("Copy link")
  wait(10ms)
  link = tab.copied() else panic("nothing was copied")
  link.cut_text("&moves=").1 else panic("a link has moves")
}

fn expect_game_a_against_the_cunning_scout(tab: BrowserTab) {
  wait(10s)
  expect tab.copied() is some(link)
    and link.ends_with("?cluster=1&rival=cunning&moves={game_a_moves}")
  for _ in 0..2 {
    expect moment_of(tab) == "Moment 11 of 11 | 7 | 8"
    expect text_of(tab, "#matchup, #headline, #thoughts b")
      == "Cluster 1 against the cunning scout | Your move, for the Hollow Oak | Cunning scout:"
    expect tab.is_visible(css("#thoughts q")) and tab.address() == "/?cluster=1&rival=cunning"
    tab.reload()
  }
}

test "the cunning scout takes over from a friend, and the address and the link go by her" {
  set_time_limit(120s)
  tab = open_after(1, game_a_moves.replace("-", " "))
  expect text_of(tab, "#matchup") == "Cluster 1 against a friend"
  change_to(tab, "Cunning scout")
  tab.click("Copy link")
  expect_game_a_against_the_cunning_scout(tab)
}

fn tab_to(tab: BrowserTab, target: Str) {
  for _ in 0..60 {
    if tab.is_focused(target) { return }
    tab.press("tab")
  }

  panic("Tab never got there")
}

test "the rival can be changed by keyboard alone" {
  set_time_limit(120s)
  tab = open_against("friend")
  for target in oak_victory[..7] {
    tab_to(tab, bee(target))
    tab.press("enter")
    wait(1s)
  }

  opener = each("enter", "r")
  tab_to(tab, if opener == "r" { "Hint" } else { "Change rival" })
  tab.press(opener)
  expect tab.is_focused("A friend")
  for key in ["shift+tab", "enter"] { tab.press(key) }
  expect tab.is_focused(if opener == "r" { "Hint" } else { "Change rival" })
  tab_to(tab, "Copy link")
  tab.press("enter")
  expect_game_a_against_the_cunning_scout(tab)
}

test "the rival can be changed by finger, and nothing is cut off on a narrow phone" {
  set_time_limit(120s)
  tab = open_against("friend")
  tab.resize(360, 640)
  for target in oak_victory[..7] {
    for _ in 0..2 { tab.tap(bee(target)) }
    wait(1s)
  }

  tab.tap("Change rival")
  for box in tab.bounding_boxes(css("dialog, dialog button, .matchup > *")) {
    expect box.x >= 0.0 and box.x + box.width <= 360.0
  }

  cancel = tab.bounding_box("Cancel")
  expect cancel.y + cancel.height <= 640.0
  expect not tab.overflows_horizontally(css("html, dialog, dialog button"))
  tab.tap("Cunning scout")
  tab.tap("Copy link")
  expect_game_a_against_the_cunning_scout(tab)
  expect not tab.overflows_horizontally(css("html, .matchup"))
}

test "all four rivals are offered, and the one who has the Tower is marked" {
  rival = each(Rival.drowsy, :keen, :cunning, :friend)
  tab = open_against(rival.name)
  tab.click("Change rival")
  expect text_of(tab, "#rivals b") == "Drowsy scout | Keen scout | Cunning scout | A friend"
  expect text_of(tab, "#rivals [aria-pressed=true] b, #rivals span")
    == "{rival.title} | Has the Tower now"
}

test "a computer who takes over on the Tower's turn moves unprompted, in her own way" {
  set_time_limit(120s)
  (rival, moves, counts) = each(
    ("Keen scout", "Laurel-Sage", "7 | 9"),
    ("Cunning scout", "Laurel-Sorrel", "7 | 9"),
    ("Drowsy scout", "Clover-Camellia", "7 | 8"),
  )

  tab = open_saved(1, "friend", oak_victory[..5])
  expect text_of(tab, "#moment, #headline") == "Moment 8 of 8 | Bell Tower to move"
  change_to(tab, rival)
  wait(10s)
  expect moment_of(tab) == "Moment 11 of 11 | {counts}"
  expect copied_moves(tab) == "Acacia-Borage-Dahlia-Fennel-Freesia-{moves}"
}

test "a friend who takes over from a thinking computer is waited for" {
  set_time_limit(120s)
  tab = open_tab("/?cluster=10&rival=cunning")
  tab.click(bee(id_of("Bryony")))
  wait(700ms)
  change_to(tab, "A friend")
  wait(10s)
  expect moment_of(tab) == "Moment 2 of 2 | 1 | 0"
  expect text_of(tab, "#headline") == "Bell Tower to move"
  play_out(tab, [id_of("Pansy")])
  expect moment_of(tab) == "Moment 4 of 4 | 3 | 2"
  change_to(tab, "Drowsy scout")
  wait(10s)
  expect moment_of(tab) == "Moment 5 of 5 | 3 | 3" and copied_moves(tab) == "Bryony-Pansy-Nettle"
}

test "the computer waits while a rival is chosen, and goes on if none is" {
  set_time_limit(120s)
  tab = open_tab("/?cluster=10&rival=cunning")
  tab.click(bee(id_of("Bryony")))
  tab.click("Change rival")
  wait(10s)
  expect text_of(tab, "#moment") == "Moment 2 of 2"
  way_out = each("Cancel", "Cunning scout", "escape")
  if way_out == "escape" { tab.press(way_out) } else { tab.click(way_out) }
  wait(1s)
  expect text_of(tab, "#moment, #cause") == "Moment 3 of 3 | The Tower's scout danced for Crocus."
}

test "a response that's due comes once, after the change" {
  tab = open_saved(1, "friend", oak_victory[..3])
  tab.click(bee(oak_victory[3]))
  tab.click("Change rival")
  wait(10s)
  tab.click("Keen scout")
  expect text_of(tab, "#moment, #headline") == "Moment 6 of 6 | The swarm responds…"
  wait(10s)
  expect moment_of(tab) == "Moment 7 of 7 | 4 | 4"
}

test "Undo and playing on go by the new rival, as if she had made all the Tower's moves" {
  tab = open_game_a()
  change_to(tab, "Keen scout")
  go_to(tab, 10)
  expect not tab.is_visible("Play on from here")
  go_to(tab, 7)
  expect tab.is_visible("Play on from here")
  tab.click("Last")
  tab.click("Undo")
  expect moment_of(tab) == "Moment 7 of 7 | 4 | 4" and text_of(tab, "#round") == "Round 3 of 24"
}

test "the same rival changes nothing, and a friend makes no remark and undoes one move" {
  set_time_limit(120s)
  tab = open_against("keen")
  play_out(tab, [id_of("Holly")])
  wait(5s)

  // Another game is now the latest, so even saving this one again would show.
  _ = open_after(2, "Holly")
  before = (all_kept(tab), tab.screen(), tab.address())
  change_to(tab, "Keen scout")
  expect (all_kept(tab), tab.screen(), tab.address()) == before
  expect copied_moves(tab) == "Holly-Borage-Hazel" and tab.count(css("#thoughts")) == 1
  change_to(tab, "A friend")
  expect moment_of(tab) == "Moment 5 of 5 | 2 | 3" and tab.count(css("#thoughts")) == 0
  tab.click("Undo")
  wait(10s)
  expect moment_of(tab) == "Moment 4 of 4 | 2 | 2"
  expect text_of(tab, "#headline") == "Bell Tower to move"
}

fn is_off(tab: BrowserTab) -> Bool {
  tab.press("r")
  tab.is_disabled("Change rival") and tab.count(css("#rivals")) == 0
}

test "the ending goes by the new rival, who can't be changed there" {
  set_time_limit(120s)
  tab = open_game_a()
  play_out(tab, ["Laurel", "Sage"].map(name => id_of(name)))
  change_to(tab, "Keen scout")
  wait(10s)
  expect copied_moves(tab) == "{game_a_moves}-Laurel-Sage-Acacia"
  expect text_of(tab, "#headline, .tally b") == "The swarm flies to the Hollow Oak! | 20 | 9"
  expect tab.is_visible("Face the cunning scout") and is_off(tab)
  expect text_of(tab, "#matchup") == "Cluster 1 against the keen scout"
}

test "it's off while looking back, and in a shared game" {
  tab = open_game_a()
  tab.click("Back")
  expect is_off(tab)
  tab.click("Last")
  expect tab.is_enabled("Change rival")
  expect is_off(open_shared(10, "cunning", "Bryony"))
}

test "a tap while the computer was thinking isn't the first tap of the friend who takes over" {
  tab = open_tab("/?cluster=10&rival=cunning")
  tab.click(bee(id_of("Bryony")))
  tab.tap(bee(id_of("Pansy")))
  for target in ["Change rival", "A friend"] { tab.tap(target) }
  tab.tap(bee(id_of("Pansy")))
  expect moment_of(tab) == "Moment 2 of 2 | 1 | 0" and tab.is_visible("Tap her to go.")
}

const question = "Replace your other game?"

test "the game is kept for the new rival and is the latest, and the old rival's stays as it was" {
  tab = open_game_a()
  change_to(tab, "Keen scout")
  expect open_tab("/").address() == "/?cluster=1&rival=keen"
  tab.click("Undo")
  expect moment_of(open_against("keen")) == "Moment 7 of 7 | 4 | 4"
  expect moment_of(open_against("friend")) == "Moment 11 of 11 | 7 | 8"
}

test "it asks exactly when a move that's kept for the new rival would be lost" {
  set_time_limit(3m)
  (hers, should_ask) = each(
    ("", false),
    ("Acacia Borage Dahlia", false),
    ("Acacia Borage Dahlia Fennel Freesia Clover Camellia", false),
    ("Acacia Borage Dahlia Fennel Freesia Clover Camellia Laurel", true),
    ("Acacia Borage Borage", true),
    ("Holly", true),
  )

  // The other game is played in another tab, even as the dialog is open.
  tab = open_saved(1, "keen", oak_victory[..7])
  tab.click("Change rival")
  other = open_saved(1, "friend", hers.words().list().map(name => id_of(name)))
  tab.click("A friend")
  expect tab.is_visible(question) == should_ask
  if should_ask { tab.click("Replace it") }
  expect text_of(tab, "#matchup") == "Cluster 1 against a friend"
  other.reload()
  expect moment_of(other) == "Moment 11 of 11 | 7 | 8"
}

test "the game waits for the answer, and after a no, it goes on against the same rival" {
  _ = open_saved(10, "friend", [id_of("Holly")])
  tab = open_tab("/?cluster=10&rival=cunning")
  tab.press_in(bee(id_of("Bryony")), "enter")
  before = all_kept(tab)
  tab.press_in("Change rival", "enter")
  tab.press_in("A friend", "enter")
  wait(10s)
  expect tab.is_visible(question)
  if each(true, false) { tab.click("Keep both as they are") } else { tab.press("escape") }
  expect all_kept(tab) == before and tab.address() == "/?cluster=10&rival=cunning"
  expect tab.is_focused("Change rival") and moment_of(tab) == "Moment 2 of 2 | 1 | 0"
  wait(1s)
  expect text_of(tab, "#matchup, #cause")
    == "Cluster 10 against the cunning scout | The Tower's scout danced for Crocus."
}

test "the same rival asks nothing, even if another tab has replaced her kept game" {
  tab = open_game_a()
  before = all_kept(open_saved(1, "friend", [id_of("Holly")]))
  change_to(tab, "A friend")
  expect not tab.is_visible(question) and all_kept(tab) == before
}

test "as two tabs play and change rivals, no moment changes and no kept move goes without a yes" {
  set_time_limit(5m)
  tabs = ["friend", "keen"].map(rival => open_against(rival))
  var rng = random.new(1), changes = 0, questions = 0
  for _ in 0..40 {
    tab = tabs[rng.below(tabs.size)]
    choices = bees_with(tab, ".choice")
    if not choices.is_empty() { tab.press_in(bee(choices[rng.below(choices.size)]), "enter") }
    wait(500ms * rng.below(4))
    if tab.is_disabled("Change rival") or (rng.below(4) == 0 and tab.is_enabled("Undo")) {
      tab.press("u")
    }

    (rival, is_willing) = (Rival.all[rng.below(Rival.all.size)], rng.below(2) == 0)
    game = (copied_moves(tab), moment_of(tab))
    (address, before) = (tab.address(), Rival.all.map(one => kept_moves(tab, one)))
    tab.press("r")
    tab.press_in(rival.title, "enter")
    is_asked = tab.is_visible(question)
    if is_asked {
      tab.press_in(if is_willing { "Replace it" } else { "Keep both as they are" }, "enter")
    }

    for one in Rival.all {
      (earlier, later) = (before[Int(one)], kept_moves(tab, one))
      if one != rival or (is_asked and not is_willing) { expect later == earlier }
      if not is_asked {
        expect later.size >= earlier.size and later[..earlier.size] == earlier
      }
    }

    expect tab.address()
      == if is_asked and not is_willing { address } else { "/?cluster=1&rival={rival.name}" }
    expect (copied_moves(tab), moment_of(tab)) == game
    changes += Int(tab.address() != address)
    questions += Int(is_asked)
  }

  expect changes >= 10 and questions >= 5
}
