// The three marked segments as buttons, in the order that they have in the shell above.
import icons { Icon }

import ../planning
import ../rules/game { Side }
import ../rules/mineral { Mineral }
import ../rules/plan { Plan }
import ./gem { GemIcon }

pub const rest_label = "Blocked: rest here"

pub view Choices(plan: Plan, side: Side) {
  live is_active = side == planning.planner and planning.can_plan

  <p class="caption" class.imagined={not plan.steps.is_empty()}>
    "Moves on turn {plan.snail.shell.turn()}"
    if not plan.steps.is_empty() { ", if you follow the plan" }
  </p>
  <div class="choices" role="group" aria-label="{side.label}'s marked segments">
    for i, mineral in plan.snail.shell.marked() key i {
      landing = plan.snail.landing(mineral, plan.rival)
      <button
        class="plain choice {mineral.heading.name}"
        class.blocked={landing is none}
        disabled={not @is_active or landing is none}
        on.click={if landing is some(tile) { planning.plan_step(tile) }}
        on.pointerenter={if @is_active { planning.eye(landing) }}
        on.pointerleave={planning.eye(none)}
        on.focus={planning.eye(landing)}
        on.blur={planning.eye(none)}
      >
        <GemIcon mineral={mineral}/>
        if landing is some(tile) {
          <span class.warm={tile.is_beside_vent()}>
            "to {tile.name()}"
            if tile.is_beside_vent() { <Icon name={icons.flame}/> }
          </span>
        } else {
          <span>{obstacle(plan, mineral, side)}</span>
        }
      </button>
    }
    if @is_active and plan.must_rest_next() {
      <button class="primary rest" on.click={planning.plan_step(plan.snail.tile)}>
        {rest_label}
      </button>
    }
  </div>
}

fn obstacle(plan: Plan, mineral: Mineral, side: Side) -> Text {
  if mineral.leads_into_vent(plan.snail.tile) { return "hits the vent" }
  if mineral.leads_from(plan.snail.tile) is none {
    "off the edge"
  } else {
    "hits {side.rival().label}"
  }
}
