import ../rules/mineral { Mineral }

test "a mineral's arrow points at the tile that it leads to" (start: Tile, mineral: Mineral) {
  end = mineral.leads_from(start) else return
  angle = F64(degrees(mineral.heading)) * tau / 360.0
  reach = 86.6 * F64(mineral.gait.tiles)
  expect (center_of(start).x + reach * angle.cos() - center_of(end).x).abs() < 0.1
  expect (center_of(start).y + reach * angle.sin() - center_of(end).y).abs() < 0.1
}

test "the segment one whorl back lies directly inside the lip" {
  beneath = spiral_point(F64(whorl), 1.0)
  inside_of_lip = spiral_point(0.0, 1.0 / growth_per_whorl)
  expect (beneath.x - inside_of_lip.x).hypot(beneath.y - inside_of_lip.y) < 0.001
}

expect arc(Tile { q: -2, r: 0 }, Tile { q: -1, r: 0 }).path
  == "M-152.2 -6.9Q-129.9 -26.0 -107.6 -6.9"

fn expect_readable(steps: [(Tile, Tile)]) {
  arcs = steps.map(((from, to)) => arc(from, to))
  spots = number_spots(arcs)
  for i, spot in spots {
    expect spots[..i].all(other => (spot.x - other.x).hypot(spot.y - other.y) > 2.0 * number_radius)

    // A name is less than 26 units wide and 20 high.
    for name in all_tiles.map(tile => name_spot(tile)) {
      expect (spot.x - name.x).abs() > 13.0 + number_radius
        or (spot.y - name.y).abs() > 10.0 + number_radius
    }
  }
}

test "a route's numbers are clear of each other and of the names" (
  start: Tile,
  minerals: [Mineral; 8],
) {
  var steps = List<(Tile, Tile)>(), from = start
  for mineral in minerals {
    to = mineral.leads_from(from) else from
    steps.push((from, to))
    from = to
  }

  expect_readable(steps)
}

test "the numbers of eight rests, or of four trips there and back, can all be read" {
  for start in all_tiles {
    ends = Heading.all.filter_map(heading => Mineral { heading }.leads_from(start))
    for end in ends + [start] {
      expect_readable(List.filled_by(8, i => if i % 2 == 0 { (start, end) } else { (end, start) }))
    }
  }
}
