.snail { pointer-events: none; transition: transform 600ms ease-in-out }
.imagined { opacity: 0.45; transition-duration: 250ms }
.figure { translate: 0 7px; scale: 0.98; transition: scale 300ms }
.faces-west { scale: -0.98 0.98 }
.shadow { fill: black; opacity: 0.45 }

.feelers {
  fill: none;
  stroke: var(--metal);
  stroke-width: 2.4;
  stroke-linecap: round;
}

.flesh { fill: var(--metal); stroke: #0a1118; stroke-width: 1.2 }

.scale {
  fill: color-mix(in srgb, var(--metal) 35%, #10161c);
  stroke: var(--metal);
  stroke-width: 0.9;
}

.casing {
  fill: color-mix(in srgb, var(--metal) 25%, #10161c);
  stroke: #0a1118;
  stroke-width: 16;
  stroke-linejoin: round;
  paint-order: stroke;
}

.segment {
  fill: color-mix(in srgb, var(--ore) 45%, #141b22);
  stroke: var(--metal);
  stroke-width: 7;
  stroke-linejoin: round;
}

.gain {
  fill: #ffd9a8;
  stroke: #3a1406;
  stroke-width: 4;
  paint-order: stroke;
  font-size: 26px;
  font-weight: 800;
  text-anchor: middle;
  opacity: 0;
  animation: float-up 1.3s 400ms ease-out;
}

@keyframes float-up {
  from { opacity: 1; translate: 0 -42px }
  to { opacity: 0; translate: 0 -85px }
}
