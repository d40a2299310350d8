import test_tabs { css, open_tab }

with test_tabs

test "every bee shows her threshold, and every link is drawn" {
  tab = open_tab("/")
  cluster = deal.new_game(1).cluster
  expect tab.texts(css(".bee .threshold")) == cluster.bees.map(one => "{one.threshold}")
  expect tab.count(css(".bond")) == cluster.bees.sum(one => one.neighbors.size) / 2
}
