// The hot vent: a black smoker, with tube worms round its foot.

pub view Vent() {
  <g aria-hidden="true">
    <radialGradient id="heat">
      <stop offset="0" stop-color="#ffb347" stop-opacity="0.95"/>
      <stop offset="0.3" stop-color="#ff6a2b" stop-opacity="0.4"/>
      <stop offset="1" stop-color="#ff4a1c" stop-opacity="0"/>
    </radialGradient>
    <radialGradient id="smoke">
      <stop offset="0" stop-color="#ffd9b0" stop-opacity="0.55"/>
      <stop offset="1" stop-color="#8a7a78" stop-opacity="0"/>
    </radialGradient>
    <circle class="heat" r="165" fill="url(#heat)"/>
    <path
      class="rock"
      d="M-36 26-27 14-24-2-17-3-14 8-11-12-9-30 0-33 9-30 11-10 15 4 18-9 25-8 28 13 37 26 18 35-16 36Z"
    />
    <path class="lit-rock" d="M2-31 9-30 11-10 15 4 13 22 18 35 3 35 6 10 3-8Z"/>
    <path class="cracks" d="M-2-24-4-11 0-2-3 10 1 21M-20 3-21 14-17 21M22-3 21 9 25 18"/>
    <ellipse class="mouth" cy="-30" rx="7.5" ry="3"/>
    for i, x in [-30, -23, -12, 14, 24, 31] key i {
      <g transform="translate({x} {36 - x.abs() / 5})">
        <g class="worm" style.animation-delay="{-700 * i}ms">
          <path d="M0 0Q-2-6 0-11"/>
          <ellipse cy="-13" rx="1.9" ry="3.4"/>
        </g>
      </g>
    }
    for i in 0..7 {
      <circle class="puff" cy="-32" r="13" fill="url(#smoke)" style.animation-delay="{-800 * i}ms"/>
    }
  </g>
}
