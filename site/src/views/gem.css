.body {
  fill: var(--ore);
  stroke: rgb(0 0 0 / 45%);
  stroke-width: 1.5;
  stroke-linejoin: round;
}

.facet { fill: white; opacity: 0.2 }

.mark {
  fill: none;
  stroke: #0a1118;
  stroke-width: 3.2;
  stroke-linecap: round;
  stroke-linejoin: round;
}

.gem-icon {
  width: var(--gem-size, 2rem);
  height: var(--gem-size, 2rem);
  flex: none;
  vertical-align: middle;
}
