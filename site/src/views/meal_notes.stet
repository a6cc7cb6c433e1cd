// What each player makes of a mineral: when it comes round, and for the computer, what it's worth.
import ../planning
import ../rules/game { Side }
import ../rules/mineral { Mineral }
import ../rules/opponent { Appraisal }
import ../rules/shell
import ../session
import ./gem { GemIcon }
import ./wording

// The meal that the player is looking at, or else the last one in their plan.
pub view MealNote(side: Side) {
  live lip = planning.plan.snail.shell.lip()

  <div class="panel-note meal-note">
    if side != planning.planner {
      <p class="muted">"It's {planning.planner.label}'s turn."</p>
    } else if planning.eyed_meal is some(meal) {
      <Meal meal={meal} index={@lip}/>
    } else if planning.plan.steps.last() is some(step) {
      <Meal meal={step.meal} index={@lip - 1}/>
    } else {
      <p class="muted">
        "The three marked segments, outlined in white, are your moves. What you graze joins the "
        "lip, and comes round five turns later."
      </p>
    }
  </div>
}

view Meal(meal: Mineral, index: Int) {
  <GemIcon mineral={meal}/>
  <p>
    "You'd graze {mineral.ore(meal.heading)}, "
    if shell.season_of(index) is some(season) {
      "and could "
      <b>{meal.movement()}</b>
      " on {wording.turns(season)}."
    } else {
      "but the game ends before it comes round."
    }
  </p>
}

// The meals that the computer weighed on its last turn, beginning with the one that it chose.
pub view Reasoning() {
  <div class="panel-note reasoning">
    if session.reasoning.first() is some(chosen) {
      <p>
        if chosen.season is some(season) {
          "It weighed these meals by the warmth that they should bring on {wording.turns(season)}:"
        } else {
          "No meal can come round in time now, so it values none of them."
        }
      </p>
      <ul>
        for i, appraisal in session.reasoning key i {
          <Weighed appraisal={appraisal} is_chosen={i == 0}/>
        }
      </ul>
    } else {
      <p class="muted">
        "Steel values a mineral by when it will come round, and where it can be by then."
      </p>
    }
  </div>
}

view Weighed(appraisal: Appraisal, is_chosen: Bool) {
  <li class.chosen={is_chosen}>
    if is_chosen { <span class="sr-only">"Chosen: "</span> }
    <span class.warm={appraisal.tile.is_beside_vent()}>"{appraisal.tile.name()} "</span>
    <GemIcon mineral={appraisal.meal}/>
    <b>" +{wording.in_warm_turns(appraisal.worth)}"</b>
  </li>
}
