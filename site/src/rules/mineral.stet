// A mineral is marked with a movement, whether it's lying on a tile or built into a shell.
import ./tile { Heading, Tile }

// A leap rides the current, so it passes over whatever is on the tile between, even the vent.
pub table Gait | tiles: Int {
  crawl        | 1
  leap         | 2
}

pub data Mineral { heading: Heading, gait: Gait = :crawl }

// Where this movement ends, or none if that's in the vent or past the edge.
pub fn Mineral.leads_from(self, start: Tile) -> Tile? {
  // Following a mineral is never a way to stay put.
  claim result != start

  Tile.at(start.q + @heading.q * @gait.tiles, start.r + @heading.r * @gait.tiles)
}

pub fn Mineral.leads_into_vent(self, start: Tile) -> Bool {
  start.q + @heading.q * @gait.tiles == 0 and start.r + @heading.r * @gait.tiles == 0
}

// What the vent lays down where this mineral has been grazed.
pub fn Mineral.regrown(self) -> Mineral { Mineral { heading: @heading.turned(1), gait: @gait } }

pub table ore(heading: Heading) -> Str {
  :east       => "sulfur"
  :south_east => "atacamite"
  :south_west => "chrysocolla"
  :west       => "covellite"
  :north_west => "bornite"
  :north_east => "cinnabar"
}

pub fn Mineral.movement(self) -> Text { "{@gait.name} {@heading.label}" }
