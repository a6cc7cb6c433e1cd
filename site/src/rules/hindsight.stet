// The moves on which a finished game turned, in the Ancient's opinion.
import ./game { Game, Side, turn_count }
import ./opponent { true_merit }
import ./record { Record }
import ./tile { Tile }

// Like a merit, a cost is in hundredths of a warm turn.
const least_cost = 50
const most_listed = 3

// What the Ancient makes of the move that came after `moves_before` others.
pub data Judgment { key moves_before: Size, taken: Tile, better: Tile, cost: Int }

pub fn Judgment.turn(self) -> Int { record.turn_of(@moves_before) }
pub fn Judgment.side(self) -> Side { record.side_of(@moves_before) }

// This side's costliest moves, with the costliest first.
pub fn turning_points(record: Record, side: Side) -> List<Judgment> {
  if record.moves.size != 2 * turn_count or not record.is_person(side) { return [] }
  costliest(List.filled_by(turn_count, i => judge(record, 2 * i + Int(side))))
}

fn judge(record: Record, moves_before: Size) -> Judgment {
  require moves_before < record.moves.size

  taken = record.moves[moves_before]
  appraisals = opponent.weigh(record.game_after(moves_before), :ancient)
  own = appraisals.first_where(appraisal => appraisal.tile == taken)
    else panic("a record has only legal moves")
  Judgment {
    moves_before,
    taken,
    better: appraisals[0].tile,
    cost: appraisals[0].merit - own.merit,
  }
}

fn costliest(judgments: [Judgment]) -> List<Judgment> {
  ranked = judgments
    .filter(judgment => judgment.cost >= least_cost)
    .sorted_by(judgment => (-judgment.cost, judgment.moves_before))
  ranked[..min(ranked.size, most_listed)]
}
