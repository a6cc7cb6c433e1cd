// The buttons that change the plan, and the one that acts on it.
import icons { Icon }

import ../rules/plan { Step }
import ../session

pub view Controls() {
  live steps = session.plan.steps

  <div class="controls">
    // This stays focusable while it waits, so that a plan can be followed by pressing it again.
    <button class="primary go" aria-disabled={not session.can_go} on.click={session.go()}>
      if @steps.first() is some(step) { {order(step)} } else { "Pick a tile" }
    </button>
    <button disabled={@steps.is_empty()} on.click={session.drop_last_step()}>
      <Icon name={icons.undo_2}/>
      "Back"
    </button>
    <button disabled={@steps.is_empty()} on.click={session.keep_steps(0)}>"Clear"</button>
    <button
      disabled={not session.can_plan}
      data-tip="Finish the plan with its warmest route"
      data-tip-keys="S"
      on.click={session.suggest()}
    >
      <Icon name={icons.sparkles}/>
      "Suggest"
    </button>
  </div>
}

fn order(step: Step) -> Text {
  if step.from == step.to { "Rest at {step.to.name()}" } else { "Go to {step.to.name()}" }
}
