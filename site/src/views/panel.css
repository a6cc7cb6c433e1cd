.panel {
  display: flex;
  flex-direction: column;
  gap: 0.5rem;
  min-width: 0;
  min-height: 0;
  margin: 0;
  padding: 0.75rem 0.9rem;
  border: 1px solid var(--line);
  border-radius: 1rem;
  background: var(--glass);
  transition: border-color 300ms;
}

.moving { border-color: color-mix(in srgb, var(--metal) 55%, transparent) }

.winner {
  border-color: var(--metal);
  box-shadow: 0 0 2rem color-mix(in srgb, var(--metal) 30%, transparent);
}

.tally {
  display: grid;
  grid-template-columns: 1fr auto;
  align-items: center;
  gap: 0.3rem;
}

h2 { margin: 0; color: var(--metal); font-size: 1.4rem }

small {
  margin-inline: 0.2rem 0.5rem;
  color: var(--muted-foreground);
  font: 0.85rem var(--font-sans);
  letter-spacing: 0;
}

.score {
  display: flex;
  align-items: center;
  gap: 0.2rem;
  margin: 0;
  color: var(--warm);
  font-size: 1.5rem;
  font-weight: 700;
  line-height: 1;
}

.pips { grid-column: 1 / -1; display: flex; gap: 3px }

.pips span {
  flex: 1;
  height: 8px;
  border-radius: 3px;
  background: rgb(255 255 255 / 7%);
  transition: background 400ms;
}

.pips .taken { background: #46637a }
.pips .taken.warm { background: var(--warm) }
.pips .planned { box-shadow: inset 0 0 0 1px #6d8ba2 }
.pips .planned.warm { box-shadow: inset 0 0 0 1.5px var(--warm) }

.whorls { flex: 1 1 0; min-height: 6rem; position: relative }
.whorls :global(svg) { position: absolute; inset: 0 }

.keepsake {
  margin: 0;
  padding: 0 1rem 1.5rem;
  color: #9db2c1;
  font: italic 1.1rem var(--font-heading);
  text-align: center;
}

/* The margin is for the turn labels, which don't shrink with the shell. */
@media (width > 60rem) {
  .whorls { container: whorls / size; margin-block: 0.25rem }
}

@media (width > 60rem) and (max-height: 43rem) {
  .panel { gap: 0.3rem; padding-block: 0.5rem }
}

/* On a small screen the shell sits beside its buttons, so that it fits under the seafloor. */
@media (max-width: 60rem) {
  .panel {
    display: grid;
    grid-template: auto auto 1fr auto / 1.45fr minmax(0, 1fr);
    padding-block: 0.5rem;
  }

  .tally, .panel > :global(.panel-note) { grid-column: 1 / -1 }
  .whorls { grid-row: 2 / 4; min-height: 12.5rem }
  .keepsake { grid-row: 2 / 4; align-self: center; padding: 0 }
  h2, .score { font-size: 1.2rem }
}
