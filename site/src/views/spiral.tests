import test_tabs { css }

import ../games { blocked_position, long_game, record_of }
import ../page { label, open_game, open_record, plan_route }

with test_tabs

test "the shell shows every meal in order, with the three one whorl back lit" {
  tab = open_record(record_of(1, :forager, "D2 D6 D3 D5 D2 E5"))
  segments = List.filled_by(10, i => label(tab, ".panel.brass .segment:nth-of-type({i + 2})"))
  expect segments == [
    "crawl south-west, spent",
    "crawl east, spent",
    "crawl east, spent",
    "crawl north-west, marked",
    "crawl west, marked",
    "crawl north-east, marked",
    "crawl south-east, waiting",
    "crawl north-east, waiting",
    "crawl east, waiting",
    "crawl east, waiting",
  ]
}

test "the lit segments are drawn inside the lit outline, and their arrows keep their headings" {
  tab = open_game()
  plan_route(tab, ["D2", "D3"])
  tab.resize(1280, 800)
  test_tabs.wait(1s)

  // Those segments are now east, north-west and west, from left to right.
  outline = tab.bounding_box(css(".brass .window"))
  gems =
    ["east", "north_west", "west"].map(name => tab.bounding_box(css(".brass .marked.{name} .gem")))
  expect gems.all(gem => gem.overlaps(outline))
  expect gems[0].x < gems[1].x < gems[2].x
  expect gems[0].width > gems[0].height and gems[1].width < gems[1].height
}

test "in a short window the turn labels are 10 pixels or more, and are clear of what's round them" {
  set_time_limit(120s)

  // A shell is at its smallest above the button to rest, and in the look back.
  record = each(blocked_position(), record_of(1, :forager, long_game))
  tab = open_record(record)
  if record.moves.size == 40 { tab.type("Drag to look back", "32") }
  for panel in [".panel.brass", ".panel.steel"] {
    // A test can't ask for a size of type, so it's found by comparison with a tall window. There
    // it's 8 of the 182 units that the drawing is wide.
    tab.resize(1280, 1000)
    large_type = 8.0 / 182.0 * tab.bounding_box(css("{panel} .spiral")).width
    large = tab.bounding_boxes(css("{panel} .due"))

    tab.resize(1280, 620)
    labels = tab.bounding_boxes(css("{panel} .due"))
    above = tab.bounding_box(css("{panel} .pips"))
    below = tab.bounding_box(css("{panel} .caption"))
    expect labels.size == 5
    for i, box in labels {
      expect 10.0 <= large_type * box.width / large[i].width < 12.0
      expect above.y + above.height <= box.y and box.y + box.height <= below.y
      expect above.x <= box.x and box.x + box.width <= above.x + above.width
    }
  }
}
