// The buttons that change the plan, and the one that acts on it.
import icons { Icon }

import ../planning
import ../rules/plan { Step }
import ../turns

pub view Controls() {
  live steps = planning.plan.steps

  <div class="controls">
    // This stays focusable while it waits, so that a plan can be followed by pressing it again.
    <button class="primary go" aria-disabled={not turns.can_go} on.click={turns.go()}>
      if @steps.first() is some(step) { {order(step)} } else { "Pick a tile" }
    </button>
    <button disabled={@steps.is_empty()} on.click={planning.drop_last_step()}>
      <Icon name={icons.undo_2}/>
      "Back"
    </button>
    <button disabled={@steps.is_empty()} on.click={planning.keep_steps(0)}>"Clear"</button>
    <button
      disabled={not planning.can_plan}
      data-tip="Finish the plan with its warmest route"
      data-tip-keys="S"
      on.click={planning.suggest()}
    >
      <Icon name={icons.sparkles}/>
      "Suggest"
    </button>
  </div>
}

fn order(step: Step) -> Text {
  if step.is_rest() { "Rest at {step.to.name()}" } else { "Go to {step.to.name()}" }
}
