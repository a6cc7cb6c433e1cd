// What there is to learn from the game, once it's finished.
import worker

import ./rules/game { Side }
import ./rules/hindsight { Judgment }
import ./rules/memory { Fate }
import ./rules/mineral { Mineral }
import ./rules/record { Record, side_of, turn_of }
import ./rules/tile { Tile }
import ./session

data Review { record: Record, points: List<Judgment> }

var latest: Review? = none

// Every person's turning points. It's none during play, and while the Ancient is judging.
pub live turning_points: List<Judgment>? = if @latest is some(review)
    and review.record == session.record {
  review.points
} else {
  none
}

// The turning point whose move comes next in the look back.
pub live turning_point =
  @turning_points?.first_where(point => { point.moves_before == session.moves_shown })

// Judging takes up to forty of the Ancient's searches, which would hold up the last move.
task judge {
  run while session.is_finished
  restart on session.record

  record = copy session.record
  points = await worker.run(() => points_of(record)) else points_of(record)
  @latest = Review { record, points }
}

fn points_of(record: Record) -> List<Judgment> {
  Side.all.flat_map(side => hindsight.turning_points(record, side))
}

// `sources` has the positions of the segments that gave the move, so it's empty for a rest.
pub data Recollection {
  side: Side,
  turn: Int,
  tile: Tile,
  sources: List<Int>,
  meal: Mineral,
  fate: Fate,
}

// The move that led to the position on show.
pub live last_move: Recollection? = if session.is_finished and session.moves_shown > 0 {
  recall(session.record, session.moves_shown - 1)
} else {
  none
}

fn recall(record: Record, moves_before: Size) -> Recollection {
  tile = record.moves[moves_before]
  Recollection {
    side: side_of(moves_before),
    turn: turn_of(moves_before),
    tile,
    sources: memory.sources_of(record, moves_before),
    meal: record.game_after(moves_before).floor.at(tile),
    fate: memory.fate_of(record, moves_before),
  }
}
