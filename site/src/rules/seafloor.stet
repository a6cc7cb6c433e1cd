// Which mineral lies on each tile.
import random

import ./mineral { Mineral }
import ./tile { Heading, Tile, all_tiles, radius }

// The tiles are kept in a square grid, in which the vent's place and two corners go unused.
const width = 2 * radius + 1

pub type Seafloor { minerals: List<Mineral> }
  claim @minerals.size == width * width

fn place_of(tile: Tile) -> Int { (tile.r + radius) * width + tile.q + radius }

// A seafloor with the same mineral on every tile.
pub fn Seafloor.covered_in(mineral: Mineral) -> Seafloor {
  Seafloor { minerals: List.filled(width * width, mineral) }
}

// Every seafloor has four crawls and two leaps for each heading. Only their places differ.
pub fn Seafloor.scattered(edit rng: random.Rng) -> Seafloor {
  var bag = List<Mineral>()
  for heading in Heading.all {
    bag.grow_by(4, Mineral { heading, gait: :crawl })
    bag.grow_by(2, Mineral { heading, gait: :leap })
  }

  rng.shuffle(edit bag)
  var floor = Seafloor.covered_in(bag[0])
  for i, tile in all_tiles { floor.minerals[place_of(tile)] = bag[i] }

  floor
}

pub fn Seafloor.at(self, tile: Tile) -> Mineral { @minerals[place_of(tile)] }

// Takes the tile's mineral. The tile regrows at once, so there's always something to graze.
pub fn Seafloor.graze(edit self, tile: Tile) -> Mineral {
  claim result == (old self).at(tile)
  claim @at(tile) == result.regrown()
  claim every other: Tile { other == tile or @at(other) == (old self).at(other) }

  meal = @at(tile)
  @minerals[place_of(tile)] = meal.regrown()
  meal
}
