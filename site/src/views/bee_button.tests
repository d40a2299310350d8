import test_tabs { BrowserTab, css }
import ../playing { bee, bees_with, go_to, id_of, oak_victory, open_saved, text_of }

with test_tabs

fn names_with(tab: BrowserTab, selector: Str) -> Text {
  bees_with(tab, selector).map(id => words.name_of(id)).join(" ")
}

test "a preview tells the bees whose forecast it changes from those who'd join anyway" {
  tab = open_saved(1, "friend", oak_victory)
  go_to(tab, 11)
  tab.hover(bee(id_of("Laurel")))
  (changed, same) = (bees_with(tab, " .changed"), bees_with(tab, " .same"))
  expect changed.has(id_of("Ginger")) and changed.has(id_of("Olive"))
  expect same.has(id_of("Holly")) and not changed.has(id_of("Holly"))
  expect (changed + same).sorted() == bees_with(tab, " .prospect")
}

test "a stop signal strikes out the bees whom the dancer would have recruited" {
  tab = open_saved(1, "friend", [14, 19, 17, 15, 15, 18, 19])
  tab.hover(bee(15))
  expect bees_with(tab, " .same.tower").has(id_of("Cherry"))
  tab.hover(bee(17))
  expect names_with(tab, " .averted") == "Cherry" and tab.count(css("#bee-9 .prospect")) == 0
}
