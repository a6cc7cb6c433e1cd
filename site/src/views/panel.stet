// One snail's side of the page: its score and its shell.
import icons { Icon }

import ../rules/game { Side, turn_count }
import ../rules/mineral { Mineral }
import ../rules/plan { Plan }
import ../rules/snail { Snail }
import ./spiral { Spiral }

// `snail` is the snail as it really is. The shell is drawn as `plan` would leave it.
pub view Panel(
  side: Side,
  player: view(),
  snail: Snail,
  plan: Plan,
  next_meal: Mineral?,
  sources: List<Int>,
  is_moving: Bool,
  has_won: Bool,
  children: view(),
) {
  <section
    class="panel {side.name}"
    class.moving={is_moving}
    class.winner={has_won}
    aria-label={side.label}
  >
    <div class="tally">
      <h2>
        {side.label} " " <small>player()</small> if has_won { <Icon name={icons.crown}/> }
      </h2>
      <p
        class="score"
        aria-label="{side.label} has {snail.warmth().with_noun("warm turn", "warm turns")}"
      >
        <Icon name={icons.flame}/>
        {snail.warmth()}
      </p>
      <div class="pips" aria-hidden="true">
        for turn in 0..turn_count {
          tile = plan.snail.trail.get(turn)
          <span
            class.taken={turn < snail.trail.size}
            class.planned={tile is not none and turn >= snail.trail.size}
            class.warm={tile?.is_beside_vent() else false}
          ></span>
        }
      </div>
    </div>
    <div class="whorls">
      <Spiral
        shell={plan.snail.shell}
        side={side}
        real_lip={snail.shell.lip()}
        next_meal={next_meal}
        sources={sources}
      />
    </div>
    children()
  </section>
}
