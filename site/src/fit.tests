// What's in sight without scrolling.
import test_tabs { BrowserTab, css, open_tab, wait }
import ./playing {
  bee, game_b_moves, go_to, id_of, keep_unheard, oak_victory, open_against, open_for_two,
  open_shared,
}

with test_tabs

fn expect_play_in_sight(tab: BrowserTab, width: Int, height: Int) {
  boxes = tab.bounding_boxes(css("#headline, #advice, #final, .tally b, .bee .cell"))
  expect boxes.size == 4 + 43
  expect not tab.overflows_horizontally(css("html, aside"))
  for box in boxes {
    expect box.x >= 0.0 and box.x + box.width <= F64(width)
    expect box.y >= 0.0 and box.y + box.height <= F64(height)
  }
}

test "in half a screen, the turn, the counts, a preview's words and every bee are in sight" {
  set_time_limit(120s)
  (width, height) = each((960, 1000), (800, 600), (768, 1024))
  tab = open_for_two()
  tab.resize(width, height)
  tab.hover(bee(id_of("Erica")))
  expect tab.is_visible("Dance for Erica.")
  expect_play_in_sight(tab, width, height)
}

// Each fills the turn's panel in its own way.
type Scene = opening | caught_up | ending | last_chance

fn open_scene(scene: Scene) -> BrowserTab {
  if scene is :ending | :last_chance {
    tab = open_shared(1, "friend", "{game_b_moves}-Wasp")
    wait(1s)
    if scene == :last_chance {
      for target in ["Show me", "Hint"] { tab.press_in(target, "enter") }
    }

    return tab
  }

  tab = open_against("cunning")
  if scene == :caught_up {
    tab.hide()
    keep_unheard(tab, :cunning, oak_victory[..7])
    tab.show()
    tab.press("h")
  }

  tab
}

test "they're in sight in any window from 768 by 600, however much the panel has to say" {
  set_time_limit(5m)
  tab = open_scene(each(Scene.opening, :caught_up, :ending, :last_chance))

  // These are on each side of every size and shape at which the layout changes.
  for width in [768, 896, 897, 1080, 1920] {
    for height in [600, 640, width - 1, width, 1000, 1920] {
      tab.resize(width, height)
      expect_play_in_sight(tab, width, height)
    }
  }
}
