.board {
  display: block;
  width: 100%;
  height: 100%;
  overflow: visible;
  user-select: none;
  touch-action: manipulation;
}

.ground { stroke-width: 2; stroke-linejoin: round }
.ring-1 .ground { fill: #4a2418; stroke: #c8622e }
.ring-2 .ground { fill: #15252f; stroke: #263d4a }
.ring-3 .ground { fill: #0d1b25; stroke: #1a2e3b }

.regrown .ground { stroke: #6fd3c4; stroke-width: 2; stroke-dasharray: 10 6 }

.name {
  fill: #dce8f0;
  stroke: #0a1118;
  stroke-width: 4.5;
  stroke-linejoin: round;
  paint-order: stroke;
  font-size: 17px;
  font-weight: 600;
  text-anchor: middle;
  pointer-events: none;
}

.deposit {
  pointer-events: none;
  transform: translateY(5px) scale(0.95);
  transition: transform 400ms, opacity 200ms;
}

.ring-2 .deposit { opacity: 0.8 }
.ring-3 .deposit { opacity: 0.6 }
.open { cursor: pointer }
.open .deposit { opacity: 1 }
.covered .deposit { transform: translateY(36px) scale(0.46); opacity: 1 }
.growth { animation: regrow 500ms ease-out }

.legend {
  display: grid;
  place-content: center;
  min-height: 1lh;
  margin-block: -0.2rem -0.4rem;
  font-size: 0.82rem;
  line-height: 1.35rem;
}

.legend p { margin: 0; color: #6fd3c4; text-align: center }

@media (max-width: 76rem) {
  :global(.finished) .legend { min-height: 2lh }
}

/* The look back leaves the seafloor less room. */
@media (width > 60rem) and (max-height: 43rem) {
  :global(.finished) .name { font-size: 20px }
}

/* The glow and the route are pale, so they need dark water behind them in any theme. */
@media (forced-colors: active) {
  .board { border-radius: 1rem; background: #07141f }
}

@keyframes regrow {
  from { rotate: -60deg; scale: 0.4 }
}
