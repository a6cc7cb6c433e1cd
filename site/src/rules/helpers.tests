import ./game { Game, Seed }
import ./mineral { Mineral }
import ./shell { Shell }
import ./snail { Snail }
import ./tile { Heading, Tile }

pub fn at(q: Int, r: Int) -> Tile { Tile.at(q, r) else panic("there's no tile there") }

pub fn crawl(heading: Heading) -> Mineral { Mineral { heading, gait: :crawl } }

pub fn leap(heading: Heading) -> Mineral { Mineral { heading, gait: :leap } }

// A new snail whose shell begins with these segments, and repeats the last of them.
pub fn hatchling(tile: Tile, first: [Mineral]) -> Snail {
  Snail(tile, Shell(List.filled_by(shell.hatchling_size, i => first[min(i, first.size - 1)])))
}

// The game after some arbitrary moves, one for each pick, or fewer if it ends.
pub fn game_after(seed: Seed, picks: [u8]) -> Game {
  var played = Game(seed)
  for pick in picks {
    moves = played.moves()
    if moves.is_empty() { break }
    expect played.play(moves[Int(pick) % moves.size])
  }

  played
}
