// The plan, drawn on the seafloor: its steps so far, and the tiles where the next one can end.
import ../planning
import ../rules/plan { Step }
import ../rules/tile { Tile }
import ./geometry

pub view Route() {
  live spots =
    geometry.number_spots(planning.plan.steps.map(step => geometry.arc(step.from, step.to)))

  <g class="route">
    <marker id="arrowhead" viewBox="-5 -5 10 10" markerWidth="4" markerHeight="4" orient="auto">
      <path class="arrowhead" d="M-4-4 4 0-4 4Z"/>
    </marker>
    for i, step in planning.plan.steps { <Leg step={step} is_next={i == 0}/> }
    for tile in planning.targets key tile {
      if tile != planning.second_pick { <Target tile={tile}/> }
    }
    for i, step in planning.plan.steps {
      <g
        class="step-number"
        class.next={i == 0}
        aria-hidden="true"
        transform="translate({@spots[i].text()})"
      >
        <circle r={geometry.number_radius}/><text dy="5">{step.turn}</text>
      </g>
    }
  </g>
}

view Leg(step: Step, is_next: Bool) {
  arc = geometry.arc(step.from, step.to)

  <g
    class="leg"
    class.next={is_next}
    role="img"
    aria-label="Turn {step.turn}: {step.from.name()} to {step.to.name()}"
  >
    <path class="halo" d={arc.path}/>
    <path class="line" d={arc.path} marker-end="url(#arrowhead)"/>
  </g>
}

view Target(tile: Tile) {
  <path
    class="target"
    data-target={tile.name()}
    class.eyed={planning.eyed == tile}
    d={geometry.hexagon}
    transform="translate({geometry.center_of(tile).text()})"
  />
}
