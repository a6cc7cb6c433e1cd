test "there are 36 tiles, and six of them are beside the vent" {
  expect all_tiles.size == 36
  expect all_tiles.count(tile => tile.is_beside_vent()) == 6
}

expect Tile.at(0, 0) is none
expect Tile.at(3, 1) is none
expect Tile.at(-4, 2) is none
expect Tile.at(3, -3) == Tile { q: 3, r: -3 }

expect Heading.east.turned(1) == :south_east
expect Heading.north_east.turned(1) == :east

test "half a circle reverses a heading" (heading: Heading) {
  expect (heading.turned(3).q, heading.turned(3).r) == (-heading.q, -heading.r)
}

test "tiles are named by row and place, and the vent takes the place of D4" {
  names = all_tiles.map(tile => tile.name())
  expect names[..5] == ["A1", "A2", "A3", "A4", "B1"]
  expect names[15..21] == ["D1", "D2", "D3", "D5", "D6", "D7"]
  expect names[32..] == ["G1", "G2", "G3", "G4"]
}
