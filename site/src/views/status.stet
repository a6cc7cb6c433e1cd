// One line that says whose turn it is, and what they can do.
import ../planning
import ../rules/game { turn_count }
import ../session
import ../turns
import ./choices { rest_label }

pub view Status() {
  live turn = min(session.game.steel.shell.turn(), turn_count)

  <p class="prompt" id="prompt" role="status" tabindex="-1">
    <b>"Turn {@turn} of {turn_count}"</b>
    " "
    <span class.warning={planning.notice is not none or planning.is_plan_cut}>{advice()}</span>
  </p>
}

fn advice() -> Text {
  plan = planning.plan
  if session.shows_final_position { return "The game is over." }
  if session.is_finished {
    return "Looking back, with {session.game.mover().label} to move."
  }

  match planning.notice {
    some(:out_of_reach(tile)) => return "No marked segment can take you to {tile.name()}."
    some(:not_blocked) => return "A snail can only rest when it's blocked."
    none => {}
  }

  if planning.is_plan_cut {
    return "{planning.planner.rival().label}'s move has cut your plan short."
  }

  if turns.is_computers_turn { return "Steel is thinking…" }
  is_blocked = plan.must_rest_next()
  if plan.steps.is_empty() {
    action = if is_blocked {
      "you're blocked, so rest where you are."
    } else {
      "pick a glowing tile."
    }

    return "{planning.planner.label}, {action}"
  }

  if plan.is_full() {
    return "That's as far as you can plan. Take the first step when you like."
  }

  if planning.second_pick is none {
    if is_blocked {
      return "You'd be blocked there. Plan a rest, or take the first step."
    }

    return "Plan further, or take the first step."
  }

  // A second pick takes a plan's only step, so it can't plan a rest on that tile.
  step = plan.steps[0]
  again = "Pick {step.to.name()} again to"
  if not is_blocked { return "{again} go there, or plan further." }
  if step.is_rest() {
    "{again} take the rest. \"{rest_label}\" plans another."
  } else {
    "{again} go there. \"{rest_label}\" plans a rest."
  }
}
