import test_tabs { css }

import ../games { friendly_game, long_game, record_of }
import ../page { open_judged }

with test_tabs

test "the chart names its turns, its scores and each line, and fills its height" {
  tab = open_judged(record_of(1, :forager, long_game))
  expect tab.texts(css(".history .turn")) == ["Turn", "5", "10", "15", "20"]
  expect tab.texts(css(".history .warmth")) == ["0", "4", "8", "12", "16"]
  expect tab.texts(css(".history .total")) == ["Brass 10", "Steel 16"]
  expect tab.attribute(css(".plot svg"), "viewBox") == "0 4 20 16"
}

test "a turning point is flagged at its turn and its snail's score" {
  tab = open_judged(record_of(1, :forager, long_game))
  expect tab.texts(css(".flag")) == ["7"]

  // Brass had 4 of the chart's 16 after turn 7 of 20.
  place = ["cx", "cy"].map(name => tab.attribute(css(".flag.brass circle"), name) else "")
  expect place.map(text => text.replace("%", "").to_float()) == [some(35.0), some(75.0)]
}

test "none of the chart's labels covers another, and its lines aren't flat" {
  set_time_limit(120s)
  tab = open_judged(record_of(13, none, friendly_game))
  expect tab.texts(css(".flag.brass")) == ["10", "7", "6"]
  expect tab.texts(css(".flag.steel")) == ["6", "2", "4"]
  for (width, height) in [(1280, 720), (1024, 768), (820, 1180), (360, 740)] {
    tab.resize(width, height)
    labels = tab.bounding_boxes(css(".history text"))
    for i, label in labels { expect not labels[..i].any(other => other.overlaps(label)) }
    expect tab.bounding_box(css("polyline.steel")).height > 70.0
    expect not tab.overflows_horizontally(css("html"))
  }
}
