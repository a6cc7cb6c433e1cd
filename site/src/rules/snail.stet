// One snail, and the moves that its shell allows. A move is named by the tile where it ends, so a
// rest is the tile that the snail is already on.
import ./mineral { Mineral }
import ./seafloor { Seafloor }
import ./shell { Shell, hatchling_size }
import ./tile { Tile }

// `trail` has the tile on which each of its turns ended.
pub type Snail {
  pub readonly tile: Tile,
  pub readonly shell: Shell,
  pub readonly trail: List<Tile>,
}
  // The shell has one segment for every turn, including each rest.
  claim @shell.segments.size == hatchling_size + @trail.size
  // It's where its last turn ended.
  claim if @trail.last() is some(last) { @tile == last }

pub fn Snail.new(tile: Tile, take shell: Shell) -> Snail {
  require shell.segments.size == hatchling_size

  Snail { tile, shell, trail: [] }
}

// The score, which is the number of turns that it has ended beside the vent.
pub fn Snail.warmth(self) -> Int { @trail.count(tile => tile.is_beside_vent()) }

// Where a mineral would take this snail, or none if the vent, the edge or the rival is there.
pub fn Snail.landing(self, mineral: Mineral, rival: Tile?) -> Tile? {
  claim every tile: Tile {
    (result == tile) == (mineral.leads_from(@tile) == tile and tile != rival)
  }

  tile = try mineral.leads_from(@tile)
  if tile == rival { none } else { tile }
}

// Whether a segment one whorl beneath the lip, or next to that one, leads to this free tile.
pub spec fn can_reach(snail: Snail, rival: Tile?, tile: Tile) -> Bool {
  segments = snail.shell.segments
  beneath_lip = segments.size - shell.whorl
  tile != rival
    and (any index in beneath_lip - 1..=beneath_lip + 1 {
      segments[index].leads_from(snail.tile) == tile
    })
}

pub spec fn is_blocked(snail: Snail, rival: Tile?) -> Bool {
  every tile: Tile { not can_reach(snail, rival, tile) }
}

pub spec fn can_end_on(snail: Snail, rival: Tile?, tile: Tile) -> Bool {
  can_reach(snail, rival, tile) or (tile == snail.tile and is_blocked(snail, rival))
}

// The tiles on which this turn can end, each listed once.
pub fn Snail.moves(self, rival: Tile?) -> List<Tile> {
  // It can go exactly where its marked segments lead, and can rest exactly when it's blocked.
  claim every tile: Tile {
    result.has(tile)
      == if tile == @tile { is_blocked(self, rival) } else { can_reach(self, rival, tile) }
  }

  // A snail is never left with nothing to do.
  claim not result.is_empty()

  var tiles = List<Tile>()
  for mineral in @shell.marked() {
    if @landing(mineral, rival) is some(tile) and not tiles.has(tile) { tiles.push(tile) }
  }

  if tiles.is_empty() { tiles.push(@tile) }
  tiles
}

// Whether it's blocked, so that a rest is its only move.
pub fn Snail.must_rest(self, rival: Tile?) -> Bool {
  claim result == is_blocked(self, rival)

  @moves(rival).has(@tile)
}

// Moves or rests, and then grazes.
pub fn Snail.take_turn(edit self, edit floor: Seafloor, rival: Tile?, tile: Tile) {
  require @moves(rival).has(tile)
  claim @tile == tile and @trail == old @trail + [tile]
  claim @shell.segments == old @shell.segments + [(old floor).at(tile)]

  @shell.grow(floor.graze(tile))
  @tile = tile
  @trail.push(tile)
}
