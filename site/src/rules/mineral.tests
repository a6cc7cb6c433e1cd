const beside_vent = Tile { q: -1, r: 0 }

test "a crawl goes one tile, and not into the vent" {
  expect Mineral { heading: :north_east }.leads_from(beside_vent) == Tile { q: 0, r: -1 }
  expect Mineral { heading: :east }.leads_from(beside_vent) is none
}

test "a leap goes two tiles, and can pass over the vent" {
  expect Mineral { heading: :east, gait: :leap }.leads_from(beside_vent) == Tile { q: 1, r: 0 }
}

test "each movement ends where its name says, on the seafloor as it's drawn" {
  // Row C is above row D and row B above that, and each row is numbered from the left.
  start = Tile { q: 0, r: -1 }
  expect start.name() == "C3"

  var ends = List<Text>()
  for gait in Gait.all {
    for heading in Heading.all {
      mineral = Mineral { heading, gait }
      end = mineral.leads_from(start)?.name() else "nowhere"
      ends.push("{mineral.movement()}: {if mineral.leads_into_vent(start) { "vent" } else { end }}")
    }
  }

  expect ends == [
    "crawl east: C4",
    "crawl south-east: vent",
    "crawl south-west: D3",
    "crawl west: C2",
    "crawl north-west: B2",
    "crawl north-east: B3",
    "leap east: C5",
    "leap south-east: E4",
    "leap south-west: E2",
    "leap west: C1",
    "leap north-west: A1",
    "leap north-east: A3",
  ]
}

test "nothing leads past the edge" {
  expect Mineral { heading: :west }.leads_from(Tile { q: -3, r: 0 }) is none
  expect Mineral { heading: :west, gait: :leap }.leads_from(Tile { q: -2, r: 0 }) is none
}

test "a mineral regrows a sixth of a circle clockwise, with the same gait" {
  leap_west = Mineral { heading: :west, gait: :leap }
  expect leap_west.regrown() == Mineral { heading: :north_west, gait: :leap }
}
