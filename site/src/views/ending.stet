// The result of a finished game, and a way to look back through it.
import ../pauses
import ../rules/game { Game }
import ../session
import ../starting
import ./chart { Chart }
import ./look_back { Commentary, Scrubber }
import ./turning_points { TurningPoints }

pub view Ending(on.new_game) {
  live last = session.record.last_position()

  <div class="verdict" role="status">
    <h2>{headline(@last)}</h2>
    <p>"Turns beside the vent: Brass {@last.brass.warmth()}, Steel {@last.steel.warmth()}"</p>
    if session.record.first() is some(first) {
      before = first.last_position()
      <p>"In the first game: Brass {before.brass.warmth()}, Steel {before.steel.warmth()}"</p>
    }
  </div>
  <TurningPoints/>
  <Scrubber/>
  <Commentary/>
  <Chart last={@last}/>
  <div class="again">
    <button class="primary" disabled={pauses.is_held(:another_game)} on.click={on.new_game()}>
      "Play another"
    </button>
    <button
      disabled={pauses.is_held(:another_game)}
      on.click={starting.new_game(session.record.seed, session.record.skill)}
    >
      "Retry this seafloor"
    </button>
  </div>
}

fn headline(last: Game) -> Text {
  match last.outcome() {
    some(:won(:brass)) if session.record.skill is not none => "You win the vent"
    some(:won(side)) => "{side.label} wins the vent"
    else => "The vent is shared"
  }
}
