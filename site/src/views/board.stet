// The seafloor, with the vent and the snails on it. Its minerals are as the plan would leave them.
import ../planning
import ../review
import ../rules/game { Side }
import ../rules/tile { Tile, all_tiles }
import ../session
import ../turns
import ./gem { Gem }
import ./geometry
import ./route { Route }
import ./snail_token { SnailToken }
import ./turning_points { Alternatives, Fork }
import ./vent { Vent }

pub view Board() {
  <svg class="board" viewBox="-308 -278 616 556" role="group" aria-label="The seafloor">
    for tile in all_tiles key tile { <Ground tile={tile}/> }
    <Vent/>
    for side in Side.all {
      <SnailToken snail={session.game.snail(side)} side={side}/>
    }
    if not planning.plan.steps.is_empty() {
      <SnailToken snail={planning.plan.snail} side={planning.planner} is_ghost={true}/>
    }
    <Route/>
    if review.turning_point is some(point) { <Fork point={point}/> }
    // The names come last, so that no snail or arrow covers one.
    for tile in all_tiles key tile {
      at = geometry.name_spot(tile)
      <g class="ring-{tile.steps_from_vent()}" aria-hidden="true">
        <text class="name" data-name={tile.name()} x={at.x} y={at.y} dy="6">{tile.name()}</text>
      </g>
    }
  </svg>
}

// Says what the marks on the seafloor mean. It keeps its room when there are none.
pub view Legend() {
  <div class="legend" aria-live="polite">
    if review.turning_point is some(point) {
      <Alternatives point={point}/>
    } else if not planning.plan.steps.is_empty() {
      <p>"A dashed tile shows what will have regrown after the plan."</p>
    }
  </div>
}

// A click picks the tile. The page's buttons do the same for someone who's using the keyboard.
view Ground(tile: Tile) {
  live mineral = planning.plan.floor.at(tile)
  live is_grazed = planning.plan.route().has(tile)
  live has_ghost = not planning.plan.steps.is_empty() and tile == planning.plan.snail.tile
  live has_snail = tile == session.game.brass.tile or tile == session.game.steel.tile

  <g
    role="presentation"
    on.click={turns.pick(tile)}
    on.pointerenter={planning.eye(tile)}
    on.pointerleave={planning.eye(none)}
  >
    <g
      class="tile ring-{tile.steps_from_vent()}"
      class.covered={@has_snail or @has_ghost}
      class.regrown={@is_grazed}
      class.open={tile == planning.second_pick or planning.targets.has(tile)}
      data-tile={tile.name()}
      role="img"
      aria-label="{tile.name()}: {@mineral.movement()}{if @is_grazed { ", after the plan" } else { "" }}"
      transform="translate({geometry.center_of(tile).text()})"
    >
      <path class="ground" d={geometry.hexagon}/>
      <g class="deposit"><g class="growth" key={@mineral}><Gem mineral={@mineral}/></g></g>
    </g>
  </g>
}
