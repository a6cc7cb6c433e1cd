// A mineral is marked with a movement, whether it's lying on a tile or built into a shell.
import ./tile { Heading, Tile }

// A leap rides the current, so it passes over whatever is on the tile between, even the vent.
pub table Gait | tiles: Int {
  crawl        | 1
  leap         | 2
}

pub data Mineral { heading: Heading, gait: Gait = :crawl }

// Where this movement ends, or none if that's in the vent or past the edge.
pub fn Mineral.leads_from(self, start: Tile) -> Tile? {
  // A crawl ends one tile along its heading and a leap two, whenever there's a tile there.
  spec distance = if @gait == :leap { 2 } else { 1 }
  claim every end: Tile {
    (result == end)
      == (end.q - start.q == distance * @heading.q and end.r - start.r == distance * @heading.r)
  }

  // Following a mineral is never a way to stay put.
  claim result != start

  Tile.at(start.q + @heading.q * @gait.tiles, start.r + @heading.r * @gait.tiles)
}

pub fn Mineral.leads_into_vent(self, start: Tile) -> Bool {
  // The vent is at 0, 0.
  spec distance = if @gait == :leap { 2 } else { 1 }
  claim result == (start.q == -distance * @heading.q and start.r == -distance * @heading.r)
  claim if result { @leads_from(start) is none }

  start.q + @heading.q * @gait.tiles == 0 and start.r + @heading.r * @gait.tiles == 0
}

// What the vent lays down where this mineral has been grazed.
pub fn Mineral.regrown(self) -> Mineral {
  // Its gait is the same, and its step is rotated by a sixth of a circle, clockwise.
  claim result.gait == @gait
  claim result.heading.q == -@heading.r and result.heading.r == @heading.q + @heading.r

  Mineral { heading: @heading.turned(1), gait: @gait }
}

pub table ore(heading: Heading) -> Str {
  :east       => "sulfur"
  :south_east => "atacamite"
  :south_west => "chrysocolla"
  :west       => "covellite"
  :north_west => "bornite"
  :north_east => "cinnabar"
}

pub fn Mineral.movement(self) -> Text { "{@gait.name} {@heading.label}" }
