import ../games { first_moves, long_game, record_of }
import ./helpers { at, resume }

test "against the computer, neither player can take the other's turn" {
  var contest = Contest(1, :forager)
  expect not contest.reply()
  expect contest.play(at(-2, 0))
  expect not contest.play(at(2, 0))
  expect contest.reply()
  expect contest.record.moves == [at(-2, 0), at(2, 0)]
}

test "the computer never moves in a game between two people" {
  var contest = Contest(1, none)
  expect contest.play(at(-2, 0))
  expect not contest.reply()
  expect contest.play(at(2, 0))
}

test "a whole game can be resumed, but not with a move after its end" (seed: Seed, extra: Tile) {
  var contest = Contest(seed, none)
  while contest.game.moves().last() is some(tile) { expect contest.play(tile) }

  record = contest.record
  expect record.moves.size == 40 and Contest.resumed(record) == contest
  expect Contest.resumed(Record { ..record, moves: record.moves + [extra] }) is none
}

test "a try is offered in a finished game, wherever a person was to move" {
  counts = List.filled_by(42, count => count)
  offered = [
    record_of(1, :forager, long_game),
    record_of(1, none, long_game),
    record_of(1, none, first_moves(long_game, 39)),
  ].map(record => counts.filter(count => resume(record).offers_try(count)))
  expect offered[0] == List.filled_by(20, i => 2 * i)
  expect offered[1] == counts[..40] and offered[2].is_empty()
}

test "a try is refused if its first game is unfinished or illegal" {
  moves = record_of(1, none, long_game).moves
  for first_game in [moves[..0], moves[..39], moves.reversed()[..]] {
    expect Contest.resumed(Record { seed: 1, skill: none, first_game: first_game }) is none
  }
}

test "a first game's skill is refused without the game" {
  expect Contest.resumed(Record { seed: 1, skill: :forager, first_skill: :ancient }) is none
}
