const beside_vent = Tile { q: -1, r: 0 }

test "a crawl goes one tile, and not into the vent" {
  expect Mineral { heading: :north_east }.leads_from(beside_vent) == Tile { q: 0, r: -1 }
  expect Mineral { heading: :east }.leads_from(beside_vent) is none
}

test "a leap goes two tiles, and can pass over the vent" {
  expect Mineral { heading: :east, gait: :leap }.leads_from(beside_vent) == Tile { q: 1, r: 0 }
}

test "nothing leads past the edge" {
  expect Mineral { heading: :west }.leads_from(Tile { q: -3, r: 0 }) is none
  expect Mineral { heading: :west, gait: :leap }.leads_from(Tile { q: -2, r: 0 }) is none
}

test "a mineral regrows a sixth of a circle clockwise, with the same gait" {
  leap_west = Mineral { heading: :west, gait: :leap }
  expect leap_west.regrown() == Mineral { heading: :north_west, gait: :leap }
}
