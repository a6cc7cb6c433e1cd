.verdict { align-self: center; animation: surface 700ms ease-out }
h2 { margin: 0; color: var(--route); font: 700 2.2rem var(--font-heading) }
p { margin: 0; color: #9db2c1 }
.keepsake { padding: 0 1rem 1.5rem; font: italic 1.1rem var(--font-heading); text-align: center }

.history {
  flex: 1;
  display: grid;
  align-content: center;
  min-width: 0;
  padding-inline: 1rem;
}

svg {
  width: calc(100% - 1rem);
  height: 4.2rem;
  margin-inline: 0.5rem;
  overflow: visible;
}

polyline, .cursor { fill: none; vector-effect: non-scaling-stroke; stroke-linejoin: round }
polyline { stroke: var(--metal); stroke-width: 2.5 }
.steel { stroke-dasharray: 6 3 }
.cursor { stroke: rgb(255 255 255 / 30%) }

label {
  display: flex;
  flex-direction: column-reverse;
  gap: 0;
  color: var(--muted-foreground);
  font-size: 0.8rem;
  text-align: center;
}

input { width: 100%; min-height: 0 }

.again { display: grid; align-content: center; gap: 0.5rem }
.primary { min-height: 3.2rem; font-size: 1.15rem; font-weight: 700 }

@keyframes surface {
  from { opacity: 0; translate: 0 1rem }
}

@media (max-width: 60rem) {
  .verdict { text-align: center }
  .history { flex-basis: 100%; padding: 0 }
  .keepsake { grid-row: 2 / 4; align-self: center; padding: 0 }
}
