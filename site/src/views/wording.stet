// How the page writes the figures that more than one view shows.
import ../rules/foresight
import ../rules/shell { Season }

pub fn in_warm_turns(worth: Int) -> Text { (F64(worth) / F64(foresight.warm_turn)).to_fixed(1) }

pub fn turns(season: Season) -> Text {
  if season.first == season.last {
    "turn {season.first}"
  } else {
    "turns {season.first}–{season.last}"
  }
}
