// The games that the tests share.
import ./rules/game { Seed }
import ./rules/opponent { Skill }
import ./rules/record { Record }
import ./rules/tile { all_tiles }

// A whole game on seafloor 1, between Suggest and the Forager.
pub const long_game = "D2 D6 D3 D5 D2 E5 C2 F4 D3 E4 E3 E5 E4 D5 E5 C4 E6 D5 C5 D3 "
  + "A3 C3 B4 D3 B5 C3 C5 D3 D5 C3 E4 D3 E3 C3 D3 C4 E3 C3 D3 C4"

// A whole game between two people, on seafloor 13.
pub const friendly_game = "D2 D6 D3 D5 C3 E4 C4 E3 D5 D3 D6 E3 D7 F2 D5 G1 C4 G1 A2 E1 "
  + "A1 D1 A1 D1 A1 D2 A1 D3 A1 E3 A1 C4 A1 D5 A2 E5 B3 F5 C3 E6"

// The long game, if Brass goes to F3 on turn 7.
pub const better_game = "D2 D6 D3 D5 D2 E5 C2 F4 D3 E4 E3 E5 F3 D5 E4 C4 E5 D5 F5 D3 "
  + "D5 C3 E5 D3 C4 C3 C5 D3 C3 E2 C4 D3 D5 C3 C4 C2 D5 C3 D6 D3"

// Five turns each on seafloor 2, against the Hatchling. Each skill has its own reply to D3 here.
pub const easy_opening = "D2 D6 D3 D5 C3 E4 B3 E3 C3 F2"

// Five turns each on seafloor 4, against the Forager, whose last move leaves Brass blocked at E4.
pub const blocked_opening = "D2 D6 D3 C5 E3 B4 F3 C5 E4 D5"

// Four turns each on seafloor 25, against the Forager. If Brass goes to B4, Steel must rest at B5.
pub const cornering_opening = "D2 D6 D3 D5 C3 C5 B3 B5"

// The start of a game. `count` includes the moves of both snails.
pub fn first_moves(moves: Str, count: Int) -> Text { moves.words().list()[..count].join(" ") }

// `moves` has the names of tiles, with spaces between them.
pub fn record_of(seed: Seed, skill: Skill?, moves: Str) -> Record {
  tiles = moves.words()
    .list()
    .map(name => all_tiles.first_where(tile => tile.name() == name) else panic("no such tile"))
  Record { seed, skill, moves: tiles }
}

pub fn blocked_position() -> Record { record_of(4, :forager, blocked_opening) }

// The game between two people, before this turn of Brass's. It's blocked at A1 after turn 11.
pub fn friends_before_turn(turn: Int) -> Record {
  record_of(13, none, first_moves(friendly_game, 2 * (turn - 1)))
}

// The game that the tests' tries are begun from.
pub fn first_game() -> Record { record_of(1, :forager, long_game) }

// A try of that game, after this many of the better game's moves.
pub fn try_after(count: Int) -> Record {
  tried = record_of(1, :forager, first_moves(better_game, count))
  Record { ..tried, first_game: first_game().moves }
}
