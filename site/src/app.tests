import test_tabs { css, open_tab }

with test_tabs

test "the seafloor has 36 tiles, and a snail in each of two corners" {
  tab = open_tab("/")
  expect tab.count(css(".tile")) == 36
  expect tab.attribute(css(".snail.brass"), "aria-label") == "Brass, at D1"
  expect tab.attribute(css(".snail.steel"), "aria-label") == "Steel, at D7"
}
