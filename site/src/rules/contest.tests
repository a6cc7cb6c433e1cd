import ./helpers { at }

test "against the computer, neither player can take the other's turn" {
  var contest = Contest(1, :forager)
  expect not contest.reply()
  expect contest.play(at(-2, 0))
  expect not contest.play(at(2, 0))
  expect contest.reply()
  expect contest.record.moves == [at(-2, 0), at(2, 0)]
}

test "the computer never moves in a game between two people" {
  var contest = Contest(1, none)
  expect contest.play(at(-2, 0))
  expect not contest.reply()
  expect contest.play(at(2, 0))
}

test "a whole game can be resumed, but not with a move after its end" (seed: Seed, extra: Tile) {
  var contest = Contest(seed, none)
  while contest.game.moves().last() is some(tile) { expect contest.play(tile) }

  record = contest.record
  expect record.moves.size == 40 and Contest.resumed(record) == contest
  expect Contest.resumed(Record { ..record, moves: record.moves + [extra] }) is none
}
