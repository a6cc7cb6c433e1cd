.spiral {
  display: block;
  width: 100%;
  height: 100%;
  user-select: none;
}

.place, .inlay {
  transition: rotate 600ms ease-in-out, scale 600ms ease-in-out, transform 600ms ease-in-out, opacity 600ms;
}

.casing {
  fill: #0a1118;
  stroke: color-mix(in srgb, var(--metal) 55%, #0a1118);
  stroke-width: 4;
  stroke-linejoin: round;
}

.plate {
  fill: #222c35;
  stroke: color-mix(in srgb, var(--metal) 45%, #0a1118);
  stroke-width: 1.4;
  stroke-linejoin: round;
  transition: fill 600ms;
}

.ribs {
  fill: none;
  stroke: white;
  stroke-width: 0.6;
  opacity: 0.08;
}

.segment { animation: grow 600ms ease-in-out }
.waiting .plate { fill: color-mix(in srgb, var(--ore) 14%, #18212a) }
.waiting .inlay { opacity: 0.75 }
.marked .plate, .finished .plate { fill: color-mix(in srgb, var(--ore) 48%, #18212a) }
.spent .plate, .too_late .plate { fill: color-mix(in srgb, var(--ore) 12%, #1d252d) }
.spent .inlay, .too_late .inlay { opacity: 0.3 }
.planned .plate { stroke: var(--route); stroke-dasharray: 3 3; fill-opacity: 0.55 }

.source .inlay { opacity: 1 }
.ring { fill: #0a1118; stroke: var(--route); stroke-width: 6; filter: drop-shadow(0 0 8px var(--route)) }

.window {
  fill: none;
  stroke: white;
  stroke-width: 1.8;
  stroke-linejoin: round;
  filter: drop-shadow(0 0 3px var(--metal));
}

.gap {
  fill: var(--glass);
  stroke: var(--metal);
  stroke-width: 0.8;
  stroke-dasharray: 1 3;
  stroke-linecap: round;
}

text { fill: #9db2c1; font-size: 8px; text-anchor: middle }
.lip { fill: var(--metal); font-size: 10px; font-style: italic }

/* The shell shrinks with a short window, but its labels stay at 10.5 pixels. The drawing is 204
   units high, and tan(atan2(a, b)) divides one length by another. */
@container whorls (height < 267px) {
  .spiral { overflow: visible }
  .due, .lip { font-size: calc(10.5px * tan(atan2(204px, 100cqh))) }
}

/* These lie outside the shell, where a high-contrast theme changes the background. */
@media (forced-colors: active) {
  .due { fill: CanvasText }
}

@keyframes grow {
  from { rotate: 0deg; scale: 1; opacity: 0.3 }
}
