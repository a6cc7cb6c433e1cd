// A mineral is drawn as a crystal that points the way it leads. Its color says the same thing.
import ../rules/mineral { Mineral }
import ./geometry

pub view Gem(mineral: Mineral) {
  <g class="gem {mineral.heading.name}" transform="rotate({geometry.degrees(mineral.heading)})">
    match mineral.gait {
      :crawl => {
        <path class="body" d="M-17-8-12-13 6-13 20 0 6 13-12 13-17 8Z"/>
        <path class="facet" d="M-17-8-12-13 6-13 20 0H-17Z"/>
        <path class="mark" d="M-10 0H9M3-6 9 0 3 6"/>
      }
      :leap => {
        <path class="body" d="M-25-9-21-13H12L27 0 12 13H-21L-25 9Z"/>
        <path class="facet" d="M-25-9-21-13H12L27 0H-25Z"/>
        <path class="mark" d="M-18 0H0M-5-7 2 0-5 7M7-7 14 0 7 7"/>
      }
    }
  </g>
}

// The same, for use outside a drawing.
pub view GemIcon(mineral: Mineral) {
  <svg class="gem-icon" viewBox="-28 -28 56 56" role="img" aria-label={mineral.movement()}>
    <Gem mineral={mineral}/>
  </svg>
}
