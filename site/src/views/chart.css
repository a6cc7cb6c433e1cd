/* The margins hold the labels. */
.history { position: relative; min-height: 6.2rem; margin: 1.7rem 3.6rem 1.1rem 2.75rem }
svg { overflow: visible }
.plot { position: absolute; width: 100%; height: 100% }

text { fill: #9db2c1; font-size: 12px; text-anchor: middle }
.title { transform-box: fill-box; transform-origin: center; rotate: -90deg }
.turn.first { text-anchor: start }
.warmth { text-anchor: end }
.total { fill: var(--metal); font-weight: 700; text-anchor: start }
.rule { stroke: var(--line) }
.cursor { stroke: rgb(255 255 255 / 45%) }

polyline {
  fill: none;
  stroke: var(--metal);
  stroke-width: 2.5;
  stroke-linejoin: round;
  vector-effect: non-scaling-stroke;
}

polyline.steel { stroke-dasharray: 6 3 }

.flag line { stroke: var(--metal); stroke-dasharray: 1 3 }
.flag circle { fill: #0a1118; stroke: var(--metal); stroke-width: 2 }
.flag text { fill: var(--metal); stroke: #0e1d29; stroke-width: 3; paint-order: stroke; font-size: 11px; font-weight: 700 }

@media (max-width: 60rem) {
  .history { min-height: 9rem }
}

/* A high-contrast theme changes the background, and not what's drawn on it. */
@media (forced-colors: active) {
  text, .total, .flag text { fill: CanvasText }
  polyline, .cursor, .flag :is(line, circle) { stroke: CanvasText }
  .flag text { stroke: Canvas }
  .flag circle { fill: Canvas }
}
