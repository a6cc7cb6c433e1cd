import ../rules/mineral { Mineral }

test "a mineral's arrow points at the tile that it leads to" (start: Tile, mineral: Mineral) {
  end = mineral.leads_from(start) else return
  angle = F64(degrees(mineral.heading)) * tau / 360.0
  reach = 86.6 * F64(mineral.gait.tiles)
  expect (center_of(start).x + reach * angle.cos() - center_of(end).x).abs() < 0.1
  expect (center_of(start).y + reach * angle.sin() - center_of(end).y).abs() < 0.1
}

test "the segment one whorl back lies directly inside the lip" {
  beneath = spiral_point(F64(whorl), 1.0)
  inside_of_lip = spiral_point(0.0, 1.0 / growth_per_whorl)
  expect (beneath.x - inside_of_lip.x).hypot(beneath.y - inside_of_lip.y) < 0.001
}

expect arc(Tile { q: -2, r: 0 }, Tile { q: -1, r: 0 }).path
  == "M-152.2 -6.9Q-129.9 -26.0 -107.6 -6.9"
