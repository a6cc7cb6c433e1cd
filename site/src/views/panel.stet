// One snail's side of the page: its score and its shell.
import icons { Icon }

import ../planning
import ../review
import ../rules/game { Side, turn_count }
import ../rules/mineral
import ../rules/plan { Plan }
import ../rules/shell
import ../rules/snail { Snail }
import ../rules/tile { Heading }
import ../session
import ../turns
import ./choices { Choices }
import ./meal_notes { MealNote, Reasoning }
import ./skill_picker { SkillPicker }
import ./spiral { Spiral }

pub view Panel(side: Side) {
  live is_planning = side == planning.planner
  live has_won = session.game.outcome() == :won(side)

  // `snail` is the snail as it really is. The shell is drawn as `plan` would leave it.
  live snail = session.game.snail(side)
  live plan = if @is_planning { planning.plan } else { Plan(session.game, side) }

  <section
    class="panel {side.name}"
    class.moving={session.game.mover() == side and not session.shows_final_position}
    class.winner={@has_won}
    aria-label={side.label}
  >
    <div class="tally">
      <h2>
        {side.label} " "
        <small><Player side={side}/></small> if @has_won { <Icon name={icons.crown}/> }
      </h2>
      <p
        class="score"
        aria-label="{side.label} has {@snail.warmth().with_noun("warm turn", "warm turns")}"
      >
        <Icon name={icons.flame}/>
        {@snail.warmth()}
      </p>
      <div class="pips" aria-hidden="true">
        for turn in 0..turn_count {
          tile = @plan.snail.trail.get(turn)
          <span
            class.taken={turn < @snail.trail.size}
            class.planned={tile is not none and turn >= @snail.trail.size}
            class.warm={tile?.is_beside_vent() else false}
          ></span>
        }
      </div>
    </div>
    <div class="whorls">
      <Spiral
        shell={@plan.snail.shell}
        side={side}
        real_lip={@snail.shell.lip()}
        next_meal={if @is_planning { planning.eyed_meal } else { none }}
        sources={
          if review.last_move is some(move) and move.side == side { move.sources } else { [] }
        }
      />
    </div>
    if @plan.snail.trail.size < turn_count { <Choices plan={@plan} side={side}/> }
    if session.shows_final_position {
      <Keepsake snail={@plan.snail}/>
    } else if not session.record.is_person(side) {
      <Reasoning/>
    } else if not session.is_finished {
      <MealNote side={side}/>
    }
  </section>
}

// Who plays this side.
view Player(side: Side) {
  if side == :steel and turns.offers_skills and session.record.skill is some(skill) {
    <SkillPicker chosen={skill}/>
  } else {
    {player_name(side)}
  }
}

fn player_name(side: Side) -> Str {
  skill = session.record.skill
    else return if side == :brass { "First player" } else { "Second player" }
  if side == :brass { "You" } else { skill.label }
}

// A line to go under a finished shell.
view Keepsake(snail: Snail) {
  live meals = snail.shell.segments[shell.hatchling_size..].map(meal => meal.heading)
  live favorite = Heading.all.max_by(heading => @meals.count(meal => meal == heading)) else :east

  <p class="keepsake">
    "This shell remembers {@meals.size} meals, "
    "and {@meals.count(meal => meal == @favorite)} of them were {mineral.ore(@favorite)}."
  </p>
}
