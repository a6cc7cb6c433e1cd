import test_tabs { css }

import ../page { label, open_game, open_record, plan_route, record_of }

with test_tabs

test "the shell shows every meal in order, with the three one whorl back lit" {
  tab = open_record(record_of(1, :forager, "D2 D6 D3 D5 D2 E5"))
  segments = List.filled_by(10, i => label(tab, ".panel.brass .segment:nth-of-type({i + 2})"))
  expect segments == [
    "crawl south-west, spent",
    "crawl east, spent",
    "crawl east, spent",
    "crawl north-west, marked",
    "crawl west, marked",
    "crawl north-east, marked",
    "crawl south-east, waiting",
    "crawl north-east, waiting",
    "crawl east, waiting",
    "crawl east, waiting",
  ]
}

test "the lit segments are drawn inside the lit outline, and their arrows keep their headings" {
  tab = open_game()
  plan_route(tab, ["D2", "D3"])
  tab.resize(1280, 800)
  test_tabs.wait(1s)

  // Those segments are now east, north-west and west, from left to right.
  outline = tab.bounding_box(css(".brass .window"))
  gems =
    ["east", "north_west", "west"].map(name => tab.bounding_box(css(".brass .marked.{name} .gem")))
  expect gems.all(gem => gem.overlaps(outline))
  expect gems[0].x < gems[1].x < gems[2].x
  expect gems[0].width > gems[0].height and gems[1].width < gems[1].height
}
