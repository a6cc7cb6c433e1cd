// A snail as it's seen on the seafloor, carrying a small copy of its real shell.
import ../rules/game { Side }
import ../rules/snail { Snail }
import ./geometry

// A ghost shows where a plan would leave the snail.
pub view SnailToken(snail: Snail, side: Side, is_ghost: Bool = false) {
  center = geometry.center_of(snail.tile)

  <g
    class="snail {side.name}"
    class.imagined={is_ghost}
    role="img"
    aria-label="{side.label}, {if is_ghost { "planned at" } else { "at" }} {snail.tile.name()}"
    style.transform="translate({center.x}px, {center.y}px)"
  >
    if not is_ghost and snail.tile.is_beside_vent() {
      <text class="gain" key={snail.trail.size} aria-hidden="true">"+1"</text>
    }
    // It faces the vent.
    <g class="figure" class.faces-west={center.x > 0.0}>
      <ellipse class="shadow" cy="19" rx="37" ry="7"/>
      <path class="feelers" d="M28-4Q31-17 39-21M24-5Q23-17 27-25"/>
      <path class="flesh" d="M-38 18Q-24 6-6 4 12 4 18-4 25-11 32-5 37 1 33 10 31 19 20 19Z"/>
      for i in 0..8 {
        <path class="scale" d="M0 0H8Q8 9 3 10-1 7 0 0Z" transform="translate({20 - 7 * i} 11)"/>
      }
      <g transform="translate(-5 -13) scale(0.31)">
        <path class="casing" d={geometry.spiral_band(1, 6)}/>
        <circle class="casing" r="52"/>
        for index, mineral in snail.shell.segments key index {
          age = snail.shell.lip() - index
          <path
            class="segment {mineral.heading.name}"
            d={geometry.segment_outline}
            transform="rotate({geometry.spiral_turn(age)}) scale({geometry.spiral_scale(F64(age))})"
          />
        }
      </g>
    </g>
  </g>
}
