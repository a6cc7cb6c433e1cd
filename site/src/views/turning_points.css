.turning-points { display: grid; align-content: center; gap: 0.25rem }

h3 { margin: 0 0 0.15rem; color: var(--metal); font: 700 0.85rem var(--font-sans); letter-spacing: 0 }
/* This is the ring that marks one on the chart. */
h3::before {
  content: "";
  display: inline-block;
  width: 10px;
  height: 10px;
  margin-right: 0.35rem;
  border: 2px solid;
  border-radius: 50%;
}

ol, ul, li, p { margin: 0; padding: 0; list-style: none }

/* Every list has the same height, so that nothing moves when the Ancient has finished. */
ol, .none { min-height: 3.6rem }
ol { display: grid; grid-template-columns: repeat(3, minmax(0, 1fr)); gap: 0.3rem }
.none { align-content: center; font-size: 0.9rem }

.opinion { color: var(--muted-foreground); font-size: 0.8rem; line-height: 1.2 }

.point {
  display: grid;
  align-content: center;
  gap: 0;
  width: 100%;
  height: 100%;
  padding: 0.2rem 0;
  border: 1px solid color-mix(in srgb, var(--metal) 45%, transparent);
  border-radius: 0.55rem;
  background: rgb(0 0 0 / 25%);
  font-size: 0.78rem;
  line-height: 1.2;
  text-align: center;
  cursor: pointer;
}

.point:hover, .point[aria-current="true"] {
  border-color: var(--metal);
  background: color-mix(in srgb, var(--metal) 16%, transparent);
}

.taken { color: #ff9aa6 }
.better { color: #8df0b4 }

.alternatives { display: flex; flex-wrap: wrap; justify-content: center; gap: 0 0.75rem; --gem-size: 1.35rem }
.alternatives li { display: flex; align-items: center; gap: 0.3rem }

.fork, .tag { pointer-events: none }
.fork { fill: none; stroke: currentColor; stroke-width: 5; stroke-linejoin: round }
.fork.taken { stroke-dasharray: 9 7 }
rect { fill: currentColor }
text { fill: #0a1118; font-size: 16px; font-weight: 700; text-anchor: middle }

/* A high-contrast theme leaves the current button's colors to us. */
@media (forced-colors: active) {
  .point[aria-current="true"] { border-color: Highlight; background: Highlight; color: HighlightText }
  .point :is(.taken, .better) { color: inherit }
}
