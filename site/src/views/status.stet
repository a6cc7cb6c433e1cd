// One line that says whose turn it is, and what they can do.
import ../planning
import ../rules/game { turn_count }
import ../rules/plan { Plan }
import ../session
import ../turns
import ./choices { rest_label }

pub view Status() {
  live turn = min(session.game.steel.shell.turn(), turn_count)

  <p class="prompt" id="prompt" role="status" tabindex="-1">
    <b>"Turn {@turn} of {turn_count}"</b>
    " "
    <span class.warning={warning() is not none}>{advice()}</span>
  </p>
}

// There's room for one message, so the first that applies is shown. A finished game has nothing to
// plan or warn of, and a warning is shown at once, even while Steel thinks.
fn advice() -> Text {
  after_the_game() else warning() else waiting() else next_step(planning.plan)
}

fn after_the_game() -> Text? {
  if not session.is_finished { return none }
  if session.shows_final_position {
    "The game is over."
  } else {
    "Looking back, with {session.game.mover().label} to move."
  }
}

// Every move drops the notice, so a notice is newer than a cut, and comes first.
fn warning() -> Text? {
  rival = planning.planner.rival()
  match planning.notice {
    some(:out_of_reach(tile)) => "No marked segment can take you to {tile.name()}."
    some(:not_blocked) => "A snail can only rest when it's blocked."
    none if planning.is_plan_cut => "{rival.label}'s move has cut your plan short."
    none => none
  }
}

fn waiting() -> Text? {
  if turns.is_computers_turn { "Steel is thinking…" } else { none }
}

// A full plan is said to be full even if it has one step, which a second pick still takes.
fn next_step(plan: Plan) -> Text {
  if plan.steps.is_empty() {
    "{planning.planner.label}, {how_to_begin(plan.must_rest_next())}"
  } else if plan.is_full() {
    "That's as far as you can plan. Take the first step when you like."
  } else if planning.second_pick is some(tile) {
    "Pick {tile.name()} again to {effect_of_pick(plan.must_rest_next(), plan.steps[0].is_rest())}"
  } else if plan.must_rest_next() {
    "You'd be blocked there. Plan a rest, or take the first step."
  } else {
    "Plan further, or take the first step."
  }
}

table how_to_begin(must_rest: Bool) -> Str {
  true  => "you're blocked, so rest where you are."
  false => "pick a glowing tile."
}

// A second pick takes the step, so it can't plan a rest on that tile, and the button is named.
table effect_of_pick(ends_blocked: Bool, is_rest: Bool) -> Text {
  false | _     => "go there, or plan further."
  true  | false => "go there. \"{rest_label}\" plans a rest."
  true  | true  => "take the rest. \"{rest_label}\" plans another."
}
