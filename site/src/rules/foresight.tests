import ./game { Seed }
import ./helpers { at, crawl, game_after, hatchling, leap }

test "each later turn beside the vent counts for ten hundredths less" {
  // The vent blocks this snail. Five rests are certain, and then a new segment may force a move.
  expect outlook(hatchling(at(-1, 0), [crawl(:east)])) == 100 + 90 + 80 + 70 + 60
}

// The snail is stuck on the edge until the segment at `index` comes round, which takes it to the
// vent. On the next turn the same leap takes it across the vent, and it's warm again.
fn outlook_with_way_in_at(index: Size) -> Int {
  var segments = List.filled(7, crawl(:west))
  segments[index] = leap(:south_east)
  outlook(hatchling(at(0, -3), segments))
}

test "the same mineral is worth more in a segment that comes round sooner" {
  expect outlook_with_way_in_at(6) == 60 + 50
  expect outlook_with_way_in_at(5) > outlook_with_way_in_at(6)
  expect outlook_with_way_in_at(4) > outlook_with_way_in_at(5)
}

test "a meal is worth what it adds, from where the snail will be when it comes round" {
  var segments = List.filled(7, crawl(:west))
  segments[6] = leap(:south_east)
  expect worth_of_last_meal(hatchling(at(0, -3), segments)) == 60 + 50
  expect worth_of_last_meal(hatchling(at(-3, 0), segments)) == 0
}

test "no meal has a worth below nothing" (seed: Seed, picks: [u8]) {
  expect worth_of_last_meal(game_after(seed, picks).steel) >= 0
}

test "on the last turn, only that turn counts" (seed: Seed) {
  snail = game_after(seed, List.filled(38, u8(0))).brass
  can_score = snail.moves(none).any(tile => tile.is_beside_vent())
  expect outlook(snail) == if can_score { 100 } else { 0 }
}
