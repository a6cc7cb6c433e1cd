.panel-note {
  display: flex;
  min-height: 4.3rem;
  font-size: 0.85rem;
  line-height: 1.35;
}

.meal-note { align-items: center; gap: 0.6rem; --gem-size: 2.4rem }

.reasoning {
  flex-direction: column;
  justify-content: center;
  gap: 0.25rem;
  --gem-size: 1.35rem;
}

p { margin: 0 }

ul {
  display: grid;
  grid-template-columns: repeat(3, 1fr);
  gap: 0.4rem;
  margin: 0;
  padding: 0;
  list-style: none;
}

li {
  display: flex;
  align-items: center;
  justify-content: center;
  gap: 0.2rem;
  margin: 0;
  border: 1px solid transparent;
  border-radius: 1rem;
  color: var(--muted-foreground);
  white-space: nowrap;
}

.chosen { border-color: var(--metal); color: var(--foreground) }
.warm { color: var(--warm) }

/* A high-contrast theme paints transparent borders. */
@media (forced-colors: active) {
  li:not(.chosen) { border-color: Canvas }
}
