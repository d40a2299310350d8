import test_tabs { BrowserTab, open_tab, wait }
import ./playing { bee, id_of, text_of }

// Plays a bee, and gives what the rival then does before it's the player's turn again.
fn answers_to(tab: BrowserTab, name: Str) -> List<Text> {
  tab.press_in(bee(id_of(name)), "enter")
  var answers = List<Text>()
  for _ in 0..8 {
    wait(400ms)
    said = text_of(tab, "#last-move").strip_prefix("The Tower's scout ") else continue
    if answers.last() != said { answers.push(said) }
  }

  answers
}

test "the cunning scout finds the only sure win, three moves ahead" with test_tabs {
  set_time_limit(120s)
  tab = open_tab("/?cluster=10&rival=cunning")
  expect ["Bryony", "Fern", "Clover"].flat_map(name => answers_to(tab, name))[..3]
    == ["danced for Crocus.", "danced for Juniper.", "danced for Sorrel."]
}

test "the keen scout looks only one move ahead" with test_tabs {
  tab = open_tab("/?cluster=1&rival=keen")
  expect answers_to(tab, "Holly") == ["danced for Borage.", "danced for Hazel."]
}

test "the drowsy scout picks from a short list" with test_tabs {
  tab = open_tab("/?cluster=3&rival=drowsy")
  expect answers_to(tab, "Holly") == ["danced for Hazel.", "danced for Pansy."]
}
