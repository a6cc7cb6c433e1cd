// The seafloor is a hexagon of hexagonal tiles, with the vent in the middle.
import json { Json }

pub const radius = 3

// The headings go clockwise, and `q` and `r` are one step in axial coordinates.
pub table Heading | q: Int | r: Int | label: Str {
  east            | 1      | 0      | "east"
  south_east      | 0      | 1      | "south-east"
  south_west      | -1     | 1      | "south-west"
  west            | -1     | 0      | "west"
  north_west      | 0      | -1     | "north-west"
  north_east      | 1      | -1     | "north-east"
}

// The heading that's this many sixths of a circle further clockwise.
pub fn Heading.turned(self, sixths: u8) -> Heading { Heading.all[(Int(self) + sixths) % 6] }

// East is one tile along a row, and each heading is the one before it, rotated by a sixth of a
// circle. That leaves only one way to fill in the table's numbers.
pub proof fn headings_go_clockwise(heading: Heading) {
  claim Heading.east.q == 1 and Heading.east.r == 0
  claim heading.turned(1).q == -heading.r and heading.turned(1).r == heading.q + heading.r
}

pub type Coordinate = Int where -radius <= it <= radius

// The vent isn't a Tile, and nor is anything past the edge, so no snail can be in either.
pub data Tile { q: Coordinate, r: Coordinate } where is_tile(q, r)
Tile is Json

fn is_tile(q: Coordinate, r: Coordinate) -> Bool { (q != 0 or r != 0) and (q + r).abs() <= radius }

pub fn Tile.at(q: Int, r: Int) -> Tile? {
  // The tiles are the three rings around the vent.
  claim (result is not none) == (1 <= max(max(q.abs(), r.abs()), (q + r).abs()) <= 3)
  claim if result is some(tile) { tile.q == q and tile.r == r }

  (column, row) = (try Coordinate.of(q), try Coordinate.of(r))
  if is_tile(column, row) { Tile { q: column, r: row } } else { none }
}

// Every tile, in reading order.
pub const all_tiles: List<Tile> = list_tiles()

fn list_tiles() -> List<Tile> {
  var tiles = List<Tile>()
  for r in -radius..=radius {
    for q in -radius..=radius {
      if Tile.at(q, r) is some(tile) { tiles.push(tile) }
    }
  }

  tiles
}

pub fn Tile.steps_from_vent(self) -> Int { (@q.abs() + @r.abs() + (@q + @r).abs()) / 2 }

pub fn Tile.is_beside_vent(self) -> Bool {
  claim result == (any heading: Heading { @q + heading.q == 0 and @r + heading.r == 0 })

  @steps_from_vent() == 1
}

// A row's letter, from A at the top, and the tile's place in that row, from 1 on the left.
pub fn Tile.name(self) -> Text {
  "{Char(u8('A') + u8(@r + radius))}{@q + radius + min(@r, 0) + 1}"
}
