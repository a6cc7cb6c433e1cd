.timeline {
  flex: 1;
  min-width: 0;
  display: flex;
  flex-direction: column;
  gap: 0.3rem;
}

.heading { display: flex; align-items: baseline; gap: 0.75rem }
h2 { margin: 0; font-size: 0.95rem }
.summary { margin: 0; color: var(--muted-foreground); font-size: 0.85rem }

ol {
  display: grid;
  grid-template-columns: repeat(8, minmax(0, 1fr));
  gap: 0.3rem;
  margin: 0;
  padding: 0;
  list-style: none;
}

.turn {
  display: grid;
  grid-template: auto auto 1.45rem / minmax(0, 1fr);
  justify-items: center;
  min-width: 0;
  margin: 0;
  padding: 0.15rem 0.2rem;
  border: 1px solid transparent;
  border-radius: 0.55rem;
  background: rgb(0 0 0 / 25%);
  font-size: 0.8rem;
}

.open { border-color: var(--route) }
.warm { background: rgb(255 110 40 / 20%) }
.when { color: var(--muted-foreground) }

.offers {
  display: grid;
  grid-template-columns: repeat(3, 1fr);
  gap: 1px;
  width: 100%;
  max-width: 7.5rem;
}

.offer {
  display: grid;
  place-items: center;
  min-width: 0;
  min-height: 0;
  aspect-ratio: 1;
  padding: 0;
  border: 1px solid transparent;
  border-radius: 50%;
  opacity: 1;
  --gem-size: 100%;
}

.offer:enabled { cursor: pointer }
.offer:enabled:hover { background: rgb(255 255 255 / 15%) }
.offer.blocked { opacity: 0.25 }
.offer.imagined { border: 1px dashed rgb(255 244 220 / 45%) }
.offer[aria-pressed="true"] { border: 1px solid var(--route); background: rgb(255 244 220 / 22%) }

.offer.gap {
  margin: 12%;
  border: 1px dashed #56707f;
  color: #8fa6b5;
  font-size: 0.72rem;
}

.result {
  display: flex;
  align-items: center;
  gap: 0.25rem;
  color: var(--muted-foreground);
  white-space: nowrap;
  --gem-size: 1.35rem;
}

b { display: flex; align-items: center; color: var(--foreground) }
.warm b { color: var(--warm) }

@media (max-width: 72rem) {
  .verb { display: none }
}

@media (max-width: 44rem) {
  ol { grid-template-columns: repeat(4, minmax(0, 1fr)) }
}

/* A high-contrast theme paints transparent borders, and leaves a pressed button's colors to us. */
@media (forced-colors: active) {
  .open { outline: 2px solid; outline-offset: -3px }
  .offer:not(.imagined, .gap) { border-color: Canvas }
  .offer[aria-pressed="true"] { border: 3px solid Highlight; background: Canvas }
}
