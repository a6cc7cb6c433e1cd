.scrubber { display: flex; align-items: center; gap: 0.25rem }
.scrubber button { flex: none; touch-action: manipulation }

label {
  flex: 1;
  display: flex;
  flex-direction: column-reverse;
  gap: 0;
  min-width: 0;
  color: var(--muted-foreground);
  font-size: 0.8rem;
  line-height: 1.1;
  text-align: center;
}

input { width: 100%; height: 1.7rem; min-height: 0; margin: 0 }

.commentary {
  display: grid;
  grid-template: auto 1fr / minmax(0, 1fr) auto;
  align-items: center;
  font-size: 0.88rem;
  line-height: 1.3;
}

/* This keeps its height, so that nothing moves as the button comes and goes. */
.invitation { grid-column: 1 / -1; display: grid; align-items: center; min-height: 2.75rem }

.words { display: grid; gap: 0.35rem }
p { margin: 0 }
b { color: var(--metal) }
.reminder { display: none; width: 8.5rem; height: 9rem }
.reminder :global(text) { display: none }

@media (max-width: 60rem) {
  .reminder { display: block }
  .words { min-height: 9rem; align-content: center }
}
