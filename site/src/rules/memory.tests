import ../games { friendly_game, long_game, record_of }
import ./game { Side }
import ./helpers { finished_record }
import ./mineral { Mineral }

fn move_of(side: Side, turn: Int) -> Int { 2 * (turn - 1) + Int(side) }

// The turns whose meals gave a move. Those below 1 are for segments that the snail hatched with.
fn meals_behind(record: Record, side: Side, turn: Int) -> List<Int> {
  sources_of(record, move_of(side, turn)).map(index => shell.grazed_on(index))
}

test "a move comes from every marked segment that led to its tile" {
  record = record_of(1, :forager, long_game)
  expect meals_behind(record, :brass, 3) == [-2]
  expect meals_behind(record, :brass, 9) == [2, 3] and meals_behind(record, :brass, 10) == [4]
  expect meals_behind(record, :steel, 13) == [6, 8]
}

test "a rest comes from no segment" {
  expect meals_behind(record_of(13, none, friendly_game), :brass, 12).is_empty()
}

test "a meal is used, or never used, or too late" {
  record = record_of(1, :forager, long_game)
  expect [2, 7, 15, 16].map(turn => fate_of(record, move_of(:brass, turn)))
    == [:used([7, 8, 9]), :unused, :used([20]), :too_late]
}

test "sources and fates match a diary that's kept during play" (seed: Seed, picks: List<u8>) {
  record = finished_record(seed, picks)
  for side in Side.all {
    var played = Game(seed), meals = List<Mineral>(), uses = List.filled(20, List<Int>())
    for tile in record.moves {
      if played.mover() == side {
        turn = meals.size + 1
        var givers = List<Int>()
        for i, meal in meals {
          if 5 <= turn - (i + 1) <= 7 and meal.leads_from(played.snail(side).tile) == tile {
            givers.push(i + 1)
            uses[i].push(turn)
          }
        }

        expect meals_behind(record, side, turn).filter(grazed => grazed >= 1) == givers
        expect meals_behind(record, side, turn).is_empty() == (tile == played.snail(side).tile)
        meals.push(played.floor.at(tile))
      }

      expect played.play(tile)
    }

    for i, turns in uses {
      expected: Fate = if i >= 15 {
        :too_late
      } else if turns.is_empty() {
        :unused
      } else {
        :used(turns)
      }

      expect fate_of(record, move_of(side, i + 1)) == expected
    }
  }
}
