// The shell unrolled: the three segments that each coming turn offers, and the plan's use of them.
import icons { Icon }

import ../planning
import ../rules/game { turn_count }
import ../rules/plan { Step, horizon }
import ../rules/shell
import ../rules/tile { Tile }
import ../session
import ./gem { GemIcon }

pub view Timeline() {
  live now = session.game.snail(planning.planner).shell.turn()

  <div class="timeline">
    <div class="heading">
      <h2>"The turns ahead"</h2>
      <p class="summary">{summary()}</p>
    </div>
    <ol>
      for turn in @now..min(@now + horizon, turn_count + 1) {
        <Turn turn={turn} wait={turn - @now}/>
      }
    </ol>
  </div>
}

fn summary() -> Text {
  steps = planning.plan.steps.size
  if steps == 0 { return "A numbered gap is for that turn's meal." }
  "{planning.plan.warm_steps()} warm of {steps} planned"
}

view Turn(turn: Int, wait: Int) {
  live step = planning.plan.steps.get(wait)

  <li
    class="turn"
    class.open={wait == planning.plan.steps.size}
    class.warm={@step?.to.is_beside_vent() else false}
    data-turn={turn}
  >
    <span class="when">"Turn {turn}"</span>
    <div class="offers">
      for index in shell.marked_on(turn) { <Offer index={index} turn={turn} wait={wait}/> }
    </div>
    if @step is some(step) { <Result step={step}/> }
  </li>
}

// Pressing an offer plans it for its turn, in place of the steps from there on.
view Offer(index: Int, turn: Int, wait: Int) {
  live mineral = planning.plan.snail.shell.segments.get(index)
  live landing = landing_of(index, wait)
  live is_chosen = @landing is some(tile) and planning.plan.steps.get(wait)?.to == tile

  if @mineral is some(mineral) {
    <button
      class="plain offer"
      class.blocked={@landing is none and wait <= planning.plan.steps.size}
      class.imagined={index >= session.game.snail(planning.planner).shell.lip()}
      aria-label="Turn {turn}: {mineral.movement()}"
      aria-pressed={@is_chosen}
      disabled={@landing is none}
      on.click={
        tile = @landing else return
        planning.keep_steps(wait)
        planning.plan_step(tile)
      }
    >
      <GemIcon mineral={mineral}/>
    </button>
  } else {
    source = "What you graze on turn {shell.grazed_on(index)}"
    <span class="offer gap" role="img" aria-label={source} data-tip={source}>
      {shell.grazed_on(index)}
    </span>
  }
}

// Where a segment leads after `wait` steps, if the plan gets that far and the way is clear.
fn landing_of(index: Int, wait: Int) -> Tile? {
  if wait > planning.plan.steps.size { return none }
  before = planning.plan_after(wait)
  before.snail.landing(try before.snail.shell.segments.get(index), before.rival)
}

view Result(step: Step) {
  <span class="result">
    <b>
      if step.to.is_beside_vent() { <Icon name={icons.flame}/> }
      if step.is_rest() { "rest" } else { {step.to.name()} }
    </b>
    <span class="verb">" eat "</span>
    <GemIcon mineral={step.meal}/>
  </span>
}
