import test_tabs { css, open_tab }
import ../playing { oak_victory, open_for_two, open_saved, open_shared, start_game, text_of }

with test_tabs

test "the page names the cluster and the rival, and follows a new game" {
  tab = open_for_two()
  expect text_of(tab, "#matchup") == "Cluster 1 against a friend"
  rival = each("drowsy", "keen", "cunning")
  start_game(tab, 77, rival)
  expect text_of(tab, "#matchup") == "Cluster 77 against the {rival} scout"
}

test "they're named at a game's end, while looking back and in a shared game" {
  tab = open_saved(1, "keen", oak_victory)
  expect text_of(tab, "#matchup") == "Cluster 1 against the keen scout"
  tab.click("Back")
  expect text_of(tab, "#matchup") == "Cluster 1 against the keen scout"
  expect text_of(open_shared(10, "cunning", "Bryony"), "#matchup")
    == "Cluster 10 against the cunning scout"
}

test "the longest names fit above the bees at every size" {
  set_time_limit(120s)
  tab = open_tab("/?cluster=9999&rival=cunning")
  for (width, height) in [
    (360, 740), (390, 800), (740, 360), (897, 500), (800, 1200), (1280, 800), (768, 600),
    (768, 768), (897, 600),
  ] {
    tab.resize(width, height)
    names = tab.bounding_box(css(".matchup"))
    expect names.y + names.height < tab.bounding_box(css("#bee-0 .cell")).y
    expect not tab.overflows_horizontally(css("html, .matchup, #matchup"))
  }
}
