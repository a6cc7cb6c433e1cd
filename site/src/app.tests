import test_tabs { css, open_tab }

with test_tabs

test "the seafloor has 36 tiles, and a snail in each of two corners" {
  tab = open_tab("/")
  expect tab.count(css(".tile")) == 36
  expect tab.attribute(css(".snail.brass"), "aria-label") == "Brass, at D1"
  expect tab.attribute(css(".snail.steel"), "aria-label") == "Steel, at D7"
}

test "a new shell has three marked segments, and four that come round on turns 2 to 5" {
  tab = open_tab("/")
  expect tab.count(css(".panel.brass .segment.marked")) == 3
  expect tab.count(css(".panel.brass .segment.waiting")) == 4
  expect tab.texts(css(".panel.brass .due")) == ["turn 6", "turn 5", "turn 4", "turn 3", "turn 2"]
}
