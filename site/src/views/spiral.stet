// A shell, drawn large. The lip stays at the bottom, and the shell turns as it grows, so the marked
// segments are always in the same place, just inside the lip.
import ../rules/game { Side }
import ../rules/mineral { Mineral }
import ../rules/shell { Shell, season_of, whorl }
import ./gem { Gem }
import ./geometry

const marked_outline: Text = geometry.spiral_band(whorl - 1, whorl + 1)
const growth_lines: Text = geometry.growth_lines()

// The larval shell, which is only there to fill the middle.
const larval_segments = 18

// Segments from `real_lip` on are only planned. `next_meal` is previewed in the gap at the lip, and
// the segments at the positions in `sources` are ringed.
pub view Spiral(
  shell: Shell,
  side: Side,
  real_lip: Int,
  next_meal: Mineral?,
  sources: List<Int> = [],
) {
  <svg class="spiral" viewBox="-100 -90 182 204" role="group" aria-label="{side.label}'s shell">
    <g aria-hidden="true">
      <path class="casing" d={geometry.spiral_band(1, whorl)}/>
      for index in -larval_segments..0 {
        age = shell.lip() - index
        <g
          class="place"
          style.rotate="{geometry.spiral_turn(age)}deg"
          style.scale="{geometry.spiral_scale(F64(age))}"
        >
          <path class="plate" d={geometry.segment_outline}/>
        </g>
      }
    </g>
    for index, mineral in shell.segments key index {
      <Segment
        shell={shell}
        index={index}
        mineral={mineral}
        is_planned={index >= real_lip}
        is_source={sources.has(index)}
      />
    }
    if shell.turn() <= game.turn_count {
      <path class="window" d={marked_outline}/>
      <Lip shell={shell} next_meal={next_meal}/>
    }
  </svg>
}

type Stage = spent | marked | waiting | too_late | finished

fn stage_of(shell: Shell, index: Size) -> Stage {
  if shell.turn() > game.turn_count { return :finished }
  if index < shell.first_marked() { return :spent }
  if season_of(index) is none { return :too_late }
  if shell.is_marked(index) { :marked } else { :waiting }
}

view Segment(shell: Shell, index: Size, mineral: Mineral, is_planned: Bool, is_source: Bool) {
  age = shell.lip() - index
  stage = stage_of(shell, index)
  gem_scale = if stage == :marked or is_source { 0.88 } else { 0.75 }
  middle = geometry.spiral_point(0.0, 0.795)

  <g
    class="place segment {stage.name} {mineral.heading.name}"
    class.planned={is_planned}
    class.source={is_source}
    role="img"
    aria-label="{mineral.movement()}, {stage.name.replace("_", " ")}{if is_source { ", gave the last move" } else { "" }}"
    style.rotate="{geometry.spiral_turn(age)}deg"
    style.scale="{geometry.spiral_scale(F64(age))}"
  >
    <path class="plate" d={geometry.segment_outline}/>
    <path class="ribs" d={growth_lines}/>
    // The mineral is turned back by as much as its segment has turned, so it keeps its heading.
    <g
      class="inlay"
      style.transform="translate(0, {middle.y}px) rotate({-geometry.spiral_turn(age)}deg) scale({gem_scale})"
    >
      if is_source { <circle class="ring" r="27"/> }
      <Gem mineral={mineral}/>
    </g>
  </g>
}

// The gap where the next segment will grow, and the turn on which each waiting one comes round.
view Lip(shell: Shell, next_meal: Mineral?) {
  <path class="gap" d={geometry.segment_outline}/>
  if next_meal is some(meal) {
    <g class="next-meal" transform="translate(0 80) scale(0.75)"><Gem mineral={meal}/></g>
  } else {
    <text class="lip" y="83">"lip"</text>
  }
  for age in 0..whorl - 1 {
    at = geometry.spiral_point(F64(age), 1.0 + 0.059 / geometry.spiral_scale(F64(age)))
    tilt = (geometry.spiral_turn(age) + 90) % 180 - 90
    // A label stands on the shell or hangs from it, so that larger type grows away from the rim.
    <text
      class="due"
      dy={if at.y > 0.0 { "0.65em" } else { "0" }}
      transform="translate({at.text()}) rotate({tilt})"
    >
      if season_of(shell.lip() - age) is some(season) { "turn {season.first}" } else { "too late" }
    </text>
  }
}
