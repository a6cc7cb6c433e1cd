g { pointer-events: none }
.heat { mix-blend-mode: screen; opacity: 0.7 }

.rock {
  fill: #1a1214;
  stroke: #060405;
  stroke-width: 1.5;
  stroke-linejoin: round;
}

.lit-rock { fill: #3a2420 }

.cracks {
  fill: none;
  stroke: #ff8a3c;
  stroke-width: 1.6;
  stroke-linecap: round;
  stroke-linejoin: round;
}

.mouth { fill: #ffe2a0 }
.worm { animation: sway 4s ease-in-out infinite alternate }

.worm path {
  fill: none;
  stroke: #e9e0d2;
  stroke-width: 2.4;
  stroke-linecap: round;
}

.worm ellipse { fill: #f0384a }
.puff { opacity: 0; transform-origin: 0 -32px; animation: rise 5.6s linear infinite }

@keyframes sway {
  from { rotate: -12deg }
  to { rotate: 12deg }
}

@keyframes rise {
  from { opacity: 1; transform: scale(0.5) }
  40% { opacity: 0.6; transform: translate(-3px, -42px) scale(1.3) }
  to { opacity: 0; transform: translate(8px, -115px) scale(2.6) }
}
