// Where things are drawn. Each picture has its own units, with the origin in its middle.
import math { tau }

import ../rules/shell { whorl }
import ../rules/tile { Heading, Tile, all_tiles }

pub data Point { x: F64, y: F64 }

pub fn Point.text(self) -> Text { "{@x.to_fixed(1)} {@y.to_fixed(1)}" }

// A tile is 100 units from its top corner to its bottom one.
pub fn center_of(tile: Tile) -> Point {
  Point { x: 86.6 * (F64(tile.q) + F64(tile.r) / 2.0), y: 75.0 * F64(tile.r) }
}

pub const hexagon = "M0-47 40.7-23.5V23.5L0 47-40.7 23.5V-23.5Z"

// The middle of a tile's name.
pub fn name_spot(tile: Tile) -> Point { Point { ..center_of(tile), y: center_of(tile).y - 31.0 } }

// Clockwise from east, as SVG measures it.
pub fn degrees(heading: Heading) -> Int { 60 * Int(heading) }

// The shell is a logarithmic spiral, so every segment is the same shape, turned and shrunk by its
// age. The segment that's about to grow has age 0, and is at the bottom.
const growth_per_whorl = 1.7

pub fn spiral_turn(age: Int) -> Int { age * 360 / whorl }

pub fn spiral_scale(age: F64) -> F64 { growth_per_whorl.pow(-age / F64(whorl)) }

// A point on the spiral. `reach` is 1 on the outer edge, and is less further in.
pub fn spiral_point(age: F64, reach: F64) -> Point {
  angle = -tau * age / F64(whorl)
  distance = 100.0 * reach * spiral_scale(age)
  Point { x: distance * angle.sin(), y: distance * angle.cos() }
}

// The outline of the segments from one age to another, including both.
pub fn spiral_band(youngest: Int, oldest: Int) -> Text {
  steps = 10 * (oldest - youngest + 1)
  ages = List.filled_by(steps + 1, i => F64(youngest) - 0.5 + F64(i) / 10.0)
  outer = ages.map(age => spiral_point(age, 1.0))
  inner = ages.reversed().map(age => spiral_point(age, 1.0 / growth_per_whorl))
  "M{(outer + inner).map(point => point.text()).join("L")}Z"
}

// A segment of age 0, which is turned and shrunk to draw any other.
pub const segment_outline: Text = spiral_band(0, 0)

// The fine ridges across a segment of age 0.
pub fn growth_lines() -> Text {
  var path = ""
  for i in 1..8 {
    age = F64(i) / 8.0 - 0.5
    path.add("M{spiral_point(age, 1.0 / growth_per_whorl).text()}")
    path.add("Q{spiral_point(age + 0.09, 0.8).text()} {spiral_point(age, 1.0).text()}")
  }

  path
}

pub data Arc { path: Text, middle: Point }

// An arrow between two tiles. It bows to one side, so that it's clear of an arrow that comes back,
// and a leap goes round the tile between. A rest is a small loop.
pub fn arc(from: Tile, to: Tile) -> Arc {
  (start, end) = (center_of(from), center_of(to))
  if from == to {
    loop_start = Point { x: start.x + 18.0, y: start.y - 26.0 }
    return Arc {
      path: "M{loop_start.text()}a17 17 0 1 1 17 20",
      middle: Point { x: start.x + 46.0, y: start.y - 36.0 },
    }
  }

  // A crawl to the north-east or south-east goes straight, or it would bow into a tile's name.
  length = (end.x - start.x).hypot(end.y - start.y)
  bow = if from.r != to.r and end.x > start.x and length < 100.0 { 0.0 } else { 1.0 }
  margin = 21.0 / length
  (tail, tip) =
    (between(start, end, margin, 0.08 * bow), between(start, end, 1.0 - margin, 0.08 * bow))
  Arc {
    path: "M{tail.text()}Q{between(start, end, 0.5, 0.3 * bow).text()} {tip.text()}",
    middle: between(start, end, 0.46, 0.19 * bow),
  }
}

pub const number_radius = 11.5

// Where to put a number for each arrow: as near to its middle as is clear of the names, of the
// middles of the minerals and of the numbers before it.
pub fn number_spots(arcs: [Arc]) -> List<Point> {
  var spots = List<Point>()
  for arrow in arcs { spots.push(clear_spot_near(arrow.middle, spots)) }

  spots
}

fn clear_spot_near(middle: Point, numbers: [Point]) -> Point {
  for distance in 0..200 by 3 {
    for sixteenths in 0..16 {
      angle = tau * F64(sixteenths) / 16.0
      spot = Point {
        x: middle.x + F64(distance) * angle.cos(),
        y: middle.y + F64(distance) * angle.sin(),
      }

      if is_clear(spot, numbers) { return spot }
    }
  }

  panic("there's room for a whole plan's numbers")
}

fn is_clear(spot: Point, numbers: [Point]) -> Bool {
  numbers.all(other => is_apart(spot, other, 26.0, 26.0))
    and all_tiles.all(
      tile => is_apart(spot, name_spot(tile), 26.0, 24.0)
        and is_apart(spot, center_of(tile), 22.0, 22.0)
    )
}

fn is_apart(a: Point, b: Point, across: F64, down: F64) -> Bool {
  (a.x - b.x).abs() >= across or (a.y - b.y).abs() >= down
}

// The point that's `along` of the way from start to end, and `aside` of that distance to the left.
fn between(start: Point, end: Point, along: F64, aside: F64) -> Point {
  (dx, dy) = (end.x - start.x, end.y - start.y)
  Point { x: start.x + dx * along + dy * aside, y: start.y + dy * along - dx * aside }
}
