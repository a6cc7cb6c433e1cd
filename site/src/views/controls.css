.controls {
  display: grid;
  grid-template-columns: repeat(3, auto);
  align-content: center;
  gap: 0.5rem;
}

.go {
  grid-column: 1 / -1;
  min-height: 3.2rem;
  font-size: 1.15rem;
  font-weight: 700;
}

/* On a small screen the page scrolls, so these stay within reach at the bottom. */
@media (max-width: 60rem) {
  .controls {
    position: fixed;
    inset: auto 0 0;
    z-index: 1;
    grid-template-columns: 1fr repeat(3, auto);
    gap: 0.35rem;
    padding: 0.5rem 0.6rem;
    border-top: 1px solid var(--line);
    background: #07141f;
  }

  .go { grid-column: auto; min-height: 2.75rem; font-size: 1rem }
  button { height: auto; padding-inline: 0.6rem }
}

@media (max-width: 44rem) {
  button :global(svg) { display: none }
}
