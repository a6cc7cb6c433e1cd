// The moves on which a finished game turned, in the Ancient's opinion.
import ./game { Game, Side, move_count, turn_count }
import ./opponent { true_merit }
import ./record { Record, number_of, replay }
import ./tile { Tile }

// Like a merit, a cost is in hundredths of a warm turn.
const least_cost = 50
const most_listed = 3

// What the Ancient makes of the move that came after `moves_before` others.
pub data Judgment { key moves_before: Size, taken: Tile, better: Tile, cost: Int }

pub fn Judgment.turn(self) -> Int { record.turn_of(@moves_before) }
pub fn Judgment.side(self) -> Side { record.side_of(@moves_before) }

// What the Ancient's choice is worth, less what the move that was made is worth.
spec fn cost_of(record: Record, moves_before: Int) -> Int? {
  if not (0 <= moves_before < record.moves.size) { return none }
  game = try replay(Game(record.seed), record.moves[..moves_before])
  taken = record.moves[moves_before]
  if not game.moves().has(taken) { return none }
  opponent.forecast(game, 8) - true_merit(game, taken, :ancient)
}

// Whether it names the move that was made, the legal move that the Ancient would make, and the
// cost.
spec fn is_fair(record: Record, judgment: Judgment) -> Bool {
  moves_before = judgment.moves_before
  moves_before < record.moves.size
    and judgment.taken == record.moves[moves_before]
    and replay(Game(record.seed), record.moves[..moves_before]) is some(game)
    and game.moves().has(judgment.taken)
    and game.moves().has(judgment.better)
    and judgment.better == opponent.weigh(game, :ancient)[0].tile
    and judgment.cost
      == true_merit(game, judgment.better, :ancient) - true_merit(game, judgment.taken, :ancient)
}

// Whether it's listed before a move of this cost, which came after `moves_before` others.
spec fn outranks(judgment: Judgment, cost: Int, moves_before: Int) -> Bool {
  judgment.cost > cost or (judgment.cost == cost and judgment.moves_before < moves_before)
}

// This side's costliest moves, with the costliest first.
pub fn turning_points(record: Record, side: Side) -> List<Judgment> {
  spec is_listed = record.moves.size == 40 and (side == :brass or record.skill is none)
  claim result.size <= if is_listed { 3 } else { 0 }
  claim every point in result {
    is_fair(record, point) and point.side() == side and point.cost >= 50
  }

  claim every i in 1..result.size {
    outranks(result[i - 1], result[i].cost, result[i].moves_before)
  }

  // A costly move is left out only if three others come before it.
  claim every turn in 0..20 {
    moves_before = 2 * turn + if side == :brass { 0 } else { 1 }
    if is_listed and cost_of(record, moves_before) is some(cost) and cost >= 50 {
      (any point in result { point.moves_before == moves_before })
        or (result.size == 3 and every point in result { outranks(point, cost, moves_before) })
    }
  }

  // Nobody is told that the move they made was the better one.
  claim every point in result { point.better != point.taken }

  if record.moves.size != move_count or not record.is_person(side) { return [] }
  judgments = List.filled_by(turn_count, i => judge(record, number_of(side, i + 1)))

  // Each is of a different move, so no two tie for a place.
  prove every i, judgment in judgments { judgment.moves_before == 2 * i + Int(side) }
  costliest(judgments)
}

fn judge(record: Record, moves_before: Size) -> Judgment {
  require moves_before < record.moves.size
  claim result.moves_before == moves_before and is_fair(record, result)
  claim cost_of(record, moves_before) == result.cost

  taken = record.moves[moves_before]
  before = record.game_after(moves_before)
  appraisals = opponent.weigh(before, :ancient)
  own = appraisals.first_where(appraisal => appraisal.tile == taken)
    else panic("a record has only legal moves")
  proof opponent.the_ancient_makes_the_most_of_it(before)
  Judgment {
    moves_before,
    taken,
    better: appraisals[0].tile,
    cost: appraisals[0].merit - own.merit,
  }
}

fn costliest(judgments: [Judgment]) -> List<Judgment> {
  ranked = judgments
    .filter(judgment => judgment.cost >= least_cost)
    .sorted_by(judgment => (-judgment.cost, judgment.moves_before))
  ranked[..min(ranked.size, most_listed)]
}
