// A whole game: two snails, who take turns on one seafloor.
import random

import ./mineral { Mineral }
import ./seafloor { Seafloor }
import ./shell { Shell }
import ./snail { Snail }
import ./tile { Heading, Tile }

// Each snail takes this many turns.
pub const turn_count = 20

// A whole game has this many moves, counting each rest as one.
pub const move_count = 2 * turn_count

pub table Side | label: Str {
  brass        | "Brass"
  steel        | "Steel"
}

pub fn Side.rival(self) -> Side {
  claim result != self

  if self == :brass { :steel } else { :brass }
}

pub type Outcome = won(Side) | tied

// The number of a seafloor, which is short enough to tell a friend.
pub type Seed = Int where 1 <= it <= max_seed, "Choose a number from 1 to 9999."
pub const max_seed = 9999

pub type Game { pub readonly floor: Seafloor, pub readonly brass: Snail, pub readonly steel: Snail }
  // The snails never share a tile.
  claim @brass.tile != @steel.tile
  // They take turns, with Brass first, and neither gets an extra one.
  claim 0 <= @brass.trail.size - @steel.trail.size <= 1 and @brass.trail.size <= turn_count
  // No method, even one that's added later, can do more to a game than make one legal move.
  claim every method {
    identical(self, old self) or any tile: Tile { is_one_move_on(old self, tile, self) }
  }

// The snails start in opposite corners, and each one's shell is the other's turned half a circle.
pub fn Game.new(seed: Seed) -> Game {
  claim result.brass.trail.is_empty() and result.steel.trail.is_empty()
  claim result.brass.warmth() == 0 and result.steel.warmth() == 0

  var rng = random.new(seed)
  floor = Seafloor.scattered(edit rng)
  headings = hatchling_headings(edit rng)
  Game.set_up(
    floor,
    Snail(Tile { q: -3, r: 0 }, Shell(headings.map(heading => Mineral { heading }))),
    Snail(Tile { q: 3, r: 0 }, Shell(headings.map(heading => Mineral {
      heading: heading.turned(3),
    }))),
  )
}

pub fn Game.set_up(take floor: Seafloor, take brass: Snail, take steel: Snail) -> Game {
  require brass.tile != steel.tile and brass.trail.is_empty() and steel.trail.is_empty()

  Game { floor, brass, steel }
}

// Brass hatches with a crawl in every heading. An extra one toward the vent is marked for the first
// three turns, so that nobody is stranded in their corner.
fn hatchling_headings(edit rng: random.Rng) -> List<Heading> {
  var headings: List<Heading> = Heading.all
  rng.shuffle(edit headings)
  headings.insert(2, :east)
  headings
}

pub fn Game.snail(self, side: Side) -> read Snail {
  claim if side == :brass { identical(result, @brass) }
  claim if side == :steel { identical(result, @steel) }

  if side == :brass { @brass } else { @steel }
}

pub fn Game.mover(self) -> Side {
  claim (result == :brass) == (@moves_made() % 2 == 0)

  if @brass.trail.size == @steel.trail.size { :brass } else { :steel }
}

pub fn Game.is_over(self) -> Bool {
  claim result == (@brass.trail.size == 20 and @steel.trail.size == 20)

  @steel.trail.size == turn_count
}

// The turns that both snails have taken.
pub spec fn Game.moves_made(self) -> Int { @brass.trail.size + @steel.trail.size }

// Whether `next` is this game after its mover has made a legal move to this tile.
pub spec fn is_one_move_on(game: Game, tile: Tile, next: Game) -> Bool {
  side = game.mover()
  game.moves().has(tile)
    and next.snail(side).trail == game.snail(side).trail + [tile]
    and next.snail(side).shell.segments == game.snail(side).shell.segments + [game.floor.at(tile)]
    and identical(next.snail(side.rival()), game.snail(side.rival()))
    and (every place: Tile {
      next.floor.at(place)
        == if place == tile { game.floor.at(tile).regrown() } else { game.floor.at(place) }
    })
}

// The tiles on which the mover can end this turn.
pub fn Game.moves(self) -> List<Tile> {
  claim result.is_empty() == @is_over()

  if @is_over() { return [] }
  @snail(@mover()).moves(@snail(@mover().rival()).tile)
}

pub fn Game.mover_must_rest(self) -> Bool {
  not @is_over() and @snail(@mover()).must_rest(@snail(@mover().rival()).tile)
}

// Returns false, and changes nothing, if the mover can't end its turn on this tile.
pub fn Game.play(edit self, tile: Tile) -> Bool {
  spec side = (old self).mover()
  spec before = (old self).snail(side)
  spec rival = (old self).snail(side.rival())
  claim result == (snail.can_end_on(before, rival.tile, tile) and not (old self).is_over())
  claim if result { is_one_move_on(old self, tile, self) } else { identical(self, old self) }

  // The mover ends on that tile, and its shell gains what was lying there, at the lip.
  claim if result {
    @snail(side).tile == tile and @snail(side).trail == before.trail + [tile]
  }

  claim if result {
    @snail(side).shell.segments == before.shell.segments + [(old @floor).at(tile)]
  }

  // It scores just when the turn ends beside the vent.
  claim if result {
    @snail(side).warmth() == before.warmth() + if tile.is_beside_vent() { 1 } else { 0 }
  }

  // That tile regrows, and no other changes.
  claim if result { @floor.at(tile) == (old @floor).at(tile).regrown() }
  claim every other: Tile { other == tile or @floor.at(other) == (old @floor).at(other) }

  // Nothing that one snail does can move the other, or touch its shell or its score.
  claim identical(@snail(side.rival()), rival)

  if not @moves().has(tile) { return false }
  match @mover() {
    :brass => @brass.take_turn(edit @floor, @steel.tile, tile)
    :steel => @steel.take_turn(edit @floor, @brass.tile, tile)
  }

  true
}

// The game as it would be after a legal move.
pub fn Game.after(self, tile: Tile) -> Game {
  require @moves().has(tile)
  claim never panics
  claim is_one_move_on(self, tile, result)
  claim result.moves_made() == @moves_made() + 1 and result.mover() == @mover().rival()

  var next = copy self
  if not next.play(tile) { panic("only legal moves are tried") }
  next
}

// How the game ended, or none while it's still going.
pub fn Game.outcome(self) -> Outcome? {
  claim (result is none) == (@brass.trail.size < turn_count or @steel.trail.size < turn_count)
  claim every side: Side {
    (result == Outcome.won(side))
      == (@is_over() and @snail(side).warmth() > @snail(side.rival()).warmth())
  }

  if not @is_over() { return none }
  lead = @brass.warmth() - @steel.warmth()
  if lead > 0 { :won(:brass) } else if lead < 0 { :won(:steel) } else { :tied }
}
