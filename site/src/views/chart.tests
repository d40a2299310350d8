import test_tabs { css }
import ../playing {
  bee, game_a_moves, id_of, open_after, open_against, open_for_two, open_shared, play_out, text_of,
  tower_decline,
}

with test_tabs

test "the chart has the rounds that were played, and then the forecast" {
  tab = open_for_two()
  play_out(tab, [21, 20])
  expect text_of(tab, ".column .round") == "1 | 2 | 3 | 4 | 5 | 6"
  expect text_of(tab, ".forecast .round") == "2 | 3 | 4 | 5 | 6"

  // Bee 21 recruits 28. Bee 20 recruits 27, who recruits 33 a round later.
  expect text_of(tab, ".bar.oak .total") == "2 | 2 | 2 | 1"
  expect text_of(tab, ".bar.tower .total") == "2 | 3 | 3 | 2 | 1"
  expect text_of(tab, "#peak") == "The Tower's one cascade peaks at 3 in round 2."

  // Two bees are 2/18 of the 90 units from the lane's edge, at 104, up to the quorum's line.
  first = css(".column:not(.forecast) .oak rect")
  expect tab.attribute(first, "height") == "10" and tab.attribute(first, "y") == "94"
  expect tab.attribute(css(".quorum.oak"), "y1") == "14"

  // The Tower's hang from the lane's other edge.
  hanging = css(".column:not(.forecast) .tower rect")
  expect tab.attribute(hanging, "height") == "10" and tab.attribute(hanging, "y") == "122"
  expect tab.attribute(css(".quorum.tower"), "y1") == "212"
}

test "the caption stays on the player's site while the rival thinks" {
  tab = open_against("keen")
  tab.click(bee(21))
  expect text_of(tab, "#peak") == "The Oak's one cascade peaks at 2 in round 1."
}

test "a previewed dance is stacked on the cascade that's already running" {
  tab = open_for_two()
  play_out(tab, [28, 20, 20])
  expect text_of(tab, "#peak") == "The Oak's one cascade peaks at 2 in round 2."

  // Bee 34 recruits 39.
  tab.hover(bee(34))
  expect text_of(tab, ".current .oak .total") == "4" and tab.count(css(".current .oak rect")) == 2
  expect tab.attribute(css(".current .oak .shade-2"), "y") == "84"
  expect text_of(tab, "#peak") == "The Oak's cascades peak together in round 2: 2 + 2 = 4."
}

test "in a long game, the oldest rounds make way for the forecast" {
  tab = open_for_two()
  for _ in 0..4 { play_out(tab, [6, 12, 12, 6]) }
  expect text_of(tab, ".column .round") == "3 | 4 | 5 | 6 | 7 | 8 | 9 | 10 | 11 | 12 | 13"
}

test "a site that's losing dancers fades, in the caption and in a preview" {
  tab = open_after(101, tower_decline)
  expect text_of(tab, ".forecast .tower .total") == "5 | 4 | 2 | 1 | 1"
  expect text_of(tab, "#peak") == "The Tower fades from 6 to 1 by round 7."
  tab.hover(bee(id_of("Olive")))
  expect text_of(tab, "#advice")
    == "Keep Olive dancing. Left alone after that, the Oak climbs to 10 by round 8, and the Tower fades from 6 to 1 by round 7."
}

test "a site that holds its head count for a round still peaks" {
  tab = open_after(101, tower_decline)
  tab.hover(bee(id_of("Lilac")))
  expect text_of(tab, "#peak") == "The Tower's cascades peak together in round 4: 3 + 3 = 6."
}

test "a site fades to nothing by the first round in which it has no dancers" {
  tab = open_after(1, "Bramble Heather Pansy Aster Bryony Hazel")
  expect text_of(tab, "#peak") == "The Tower fades from 4 to 0 by round 6."
}

test "a site that rallies, but not to what it has, fades to its lowest count" {
  tab = open_after(1, "Acacia Pansy Sage Erica Daisy Rose Ivy Bramble")
  expect text_of(tab, ".forecast .oak .total") == "7 | 5 | 4 | 5 | 8"
  expect text_of(tab, "#peak") == "The Oak fades from 9 to 4 by round 7."
}

test "the quorum's line crosses no total, on either side" {
  // The Oak comes close to the quorum in one forecast, and the Tower in the other.
  (cluster, moves) =
    each((1, "{game_a_moves}-Laurel"), (20, "Bramble-Laurel-Jasmine-Camellia-Ivy-Quince"))
  tab = open_shared(cluster, "friend", moves)
  expect tab.texts(css(if cluster == 1 { ".oak .total" } else { ".tower .total" }))
    .any(total => total == "16" or total == "17")
  lines = tab.bounding_boxes(css(".quorum")).map(line => line.y + line.height / 2.0)
  for total in tab.bounding_boxes(css(".total")) {
    expect lines.size == 2 and not lines.any(y => total.y < y < total.y + total.height)
  }
}

test "no total of any size is on the quorum's line, or off the chart" {
  for most in quorum..=43 {
    for count in 1..=most {
      for site in Site.all {
        // The digits are 8 units high.
        (foot, line) = (total_baseline(site, count, most), level(site, quorum, most))
        expect (line > foot + 2.0 or line < foot - 10.0) and 8.0 <= foot <= height
      }
    }
  }
}

const dead_heat_moves = "Bramble-Crocus-Borage-Bryony-Ivy-Ginger-Crocus-Nettle-Ivy-Freesia-Olive-Juniper-Laurel-Ginger-Clover-Nettle-Pansy-Betony-Betony-Sorrel-Pansy-Borage-Clover-Pansy"

test "a win isn't called a peak beside a higher bar, once it's come or while it's forecast" {
  set_time_limit(120s)
  tab = open_shared(184, "friend", dead_heat_moves)
  for moment in reverse 33..=37 {
    expect text_of(tab, "#moment") == "Moment {moment} of 37"
    expect tab.texts(css(".tower .total")).has("19")
    expect text_of(tab, "#peak") == "The Tower wins the swarm in round 12, with 18."
    tab.press(",")
  }

  expect text_of(tab, "#peak") == "The Oak's cascades peak together in round 11: 9 + 9 + 1 = 19."
}
