import ../games { better_game, first_moves, friendly_game, long_game, record_of }
import ./game { Seed }
import ./helpers { finished_record }

fn listed(record: Record, side: Side) -> List<Text> {
  turning_points(record, side)
    .map(point => "{point.turn()} {point.taken.name()} {point.better.name()} {point.cost}")
}

test "a person's costly move is listed, and the computer's isn't" {
  record = record_of(1, :forager, long_game)
  expect listed(record, :brass) == ["7 E4 F3 250"] and listed(record, :steel).is_empty()
  expect listed(Record { ..record, skill: none }, :steel) == ["17 C3 E2 100"]
}

test "a person has three turning points at most, costliest first, and the earlier first on a tie" {
  record = record_of(13, none, friendly_game)
  expect listed(record, :brass) == ["10 A2 B3 220", "7 D7 C5 200", "6 D6 E5 90"]
  expect judge(record, 16).cost == 50
  expect listed(record, :steel) == ["6 E3 E2 60", "2 D5 D7 50", "4 E3 F3 50"]
}

test "a game may have no turning point, and has none until it's finished" {
  expect listed(record_of(1, :forager, better_game), :brass).is_empty()
  expect listed(record_of(1, :forager, first_moves(long_game, 39)), :brass).is_empty()
}

test "a move that costs less than half a warm turn isn't a turning point" {
  tile = Tile { q: 1, r: 0 }
  judgments = [40, 50].map(cost => Judgment { moves_before: cost, taken: tile, better: tile, cost })
  expect costliest(judgments).map(point => point.cost) == [50]
}

test "turning points match a plain reading of the rule" {
  set_time_limit(120s)
  seed: Seed = each(2, 77, 4051)
  record = finished_record(seed, [u8.wrap(seed), 1, 5, 0, 2, 3, 4])
  for side in Side.all {
    var game = Game(seed), costs = List<(Int, Int)>()
    for tile in record.moves {
      if game.mover() == side {
        appraisals = opponent.weigh(game, :ancient)
        best = appraisals.map(appraisal => appraisal.merit).max() else 0
        own = appraisals.filter(appraisal => appraisal.tile == tile)[0].merit
        costs.push((game.snail(side).trail.size + 1, best - own))
      }

      expect game.play(tile)
    }

    // Each cost is a whole number of tenths, so one decimal shows it exactly.
    expect costs.all(((_, cost)) => cost % 10 == 0)
    var expected = List<(Int, Int)>()
    for cost in reverse 50..=(costs.map(pair => pair.1).max() else 0) {
      expected.append(costs.filter(pair => pair.1 == cost))
    }

    expected.truncate(3)
    expect turning_points(record, side).map(point => (point.turn(), point.cost)) == expected
  }
}
