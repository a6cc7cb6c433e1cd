.route { pointer-events: none }
.leg, .step-number { animation: appear 250ms }
.halo, .line { fill: none; stroke-linecap: round }
.halo { stroke: #060c12; stroke-width: 7; opacity: 0.7 }
.line { stroke: var(--route); stroke-width: 3; stroke-dasharray: 1 6 }
.next .line { stroke-dasharray: none }
.arrowhead { fill: var(--route) }
circle { fill: #0a1118; stroke: var(--route); stroke-width: 1.5 }

text {
  fill: var(--route);
  font-size: 15px;
  font-weight: 700;
  text-anchor: middle;
}

.next circle { fill: var(--route) }
.next text { fill: #0a1118 }

.target {
  fill: var(--route);
  fill-opacity: 0.06;
  stroke: var(--route);
  stroke-width: 3;
  stroke-linejoin: round;
  filter: drop-shadow(0 0 6px var(--route));
  animation: beckon 1.4s ease-in-out infinite alternate;
}

.eyed { fill-opacity: 0.05; stroke-width: 6; animation: none }

@keyframes beckon {
  to { stroke-opacity: 0.55; fill-opacity: 0.02 }
}

@keyframes appear {
  from { opacity: 0 }
}
