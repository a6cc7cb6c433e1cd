test "there are 36 tiles, and six of them are beside the vent" {
  expect all_tiles.size == 36
  expect all_tiles.count(tile => tile.is_beside_vent()) == 6
}

expect Tile.at(0, 0) is none
expect Tile.at(3, 1) is none
expect Tile.at(-4, 2) is none
expect Tile.at(3, -3) == Tile { q: 3, r: -3 }

expect Heading.east.turned(1) == :south_east
expect Heading.north_east.turned(1) == :east

test "half a circle reverses a heading" (heading: Heading) {
  expect (heading.turned(3).q, heading.turned(3).r) == (-heading.q, -heading.r)
}
