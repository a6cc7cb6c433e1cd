import ./contest { Contest }
import ./game { Game, Seed }
import ./mineral { Mineral }
import ./record { Record }
import ./shell { Shell }
import ./snail { Snail }
import ./tile { Heading, Tile }

pub fn at(q: Int, r: Int) -> Tile { Tile.at(q, r) else panic("there's no tile there") }

pub fn crawl(heading: Heading) -> Mineral { Mineral { heading, gait: :crawl } }

pub fn leap(heading: Heading) -> Mineral { Mineral { heading, gait: :leap } }

// A new snail whose shell begins with these segments, and repeats the last of them.
pub fn hatchling(tile: Tile, first: [Mineral]) -> Snail {
  Snail(tile, Shell(List.filled_by(shell.hatchling_size, i => first[min(i, first.size - 1)])))
}

// The game after some arbitrary moves, one for each pick, or fewer if it ends.
pub fn game_after(seed: Seed, picks: [u8]) -> Game {
  var played = Game(seed)
  for pick in picks {
    moves = played.moves()
    if moves.is_empty() { break }
    expect played.play(moves[Int(pick) % moves.size])
  }

  played
}

// A whole game between two people, in which the picks choose the moves, over and over.
pub fn finished_record(seed: Seed, picks: [u8]) -> Record {
  var played = Game(seed), record = Record { seed, skill: none }
  while not played.is_over() {
    pick = if picks.is_empty() { 0 } else { Int(picks[record.moves.size % picks.size]) }
    tile = played.moves()[pick % played.moves().size]
    expect played.play(tile)
    record.moves.push(tile)
  }

  record
}

pub fn resume(saved: Record?) -> Contest {
  Contest.resumed(saved else panic("a game is saved")) else panic("it's legal")
}
