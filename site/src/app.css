.page {
  isolation: isolate;
  display: flex;
  flex-direction: column;
  gap: 0.6rem;
  min-height: max(100dvh, 36rem);
  padding: 0.6rem 1.1rem 1rem;
  background: radial-gradient(ellipse at 50% 42%, #10293a, #07141f 55%, #03090f);
}

main {
  flex: 1;
  display: grid;
  grid-template: "brass seafloor steel" 1fr "desk desk desk" auto / minmax(17rem, 1fr) 1.8fr minmax(17rem, 1fr);
  gap: 0.75rem;
  width: 100%;
  max-width: 110rem;
  margin-inline: auto;
}

main > :global(.brass) { grid-area: brass }
main > :global(.steel) { grid-area: steel }

/* pauses.stet says when the pointer is held off, and why. */
.pointer-held { pointer-events: none }

@media (max-width: 60rem) {
  .pointer-held-on-small-screen { pointer-events: none }
  .pointer-held-on-small-screen :global(.skill-picker) { pointer-events: auto }
}

.seafloor {
  grid-area: seafloor;
  display: flex;
  flex-direction: column;
  gap: 0.4rem;
}

.frame { flex: 1; position: relative }
.frame :global(.board) { position: absolute; inset: 0 }

.corner-score {
  display: none;
  position: absolute;
  top: 0;
  color: var(--metal);
  font-size: 0.8rem;
  line-height: 1.1;
  text-align: center;
}

.corner-score.steel { right: 0 }
.corner-score b { font-size: 1.5rem }

.desk {
  grid-area: desk;
  display: flex;
  gap: 1rem;
  min-height: 8.15rem;
  margin: 0;
  padding: 0.6rem 0.9rem;
  border: 1px solid var(--line);
  border-radius: 1rem;
  background: var(--glass);
}

.finished .desk {
  display: grid;
  grid-template:
    "verdict points history commentary" 1fr
    "again points history commentary" auto
    "again points scrubber commentary" auto / 15.6rem 20rem minmax(0, 1.5fr) minmax(0, 1fr);
  gap: 0.1rem 1rem;
  min-height: 12.6rem;
}

.desk :global(.verdict) { grid-area: verdict }
.desk :global(.turning-points) { grid-area: points }
.desk :global(.scrubber) { grid-area: scrubber }
.desk :global(.commentary) { grid-area: commentary }
.desk :global(.history) { grid-area: history }
.desk :global(.again) { grid-area: again }

@media (max-width: 76rem) {
  .finished .desk {
    grid-template:
      "verdict again again"
      "points history commentary" 1fr
      "points scrubber commentary" / 20rem minmax(0, 1.4fr) minmax(0, 1fr);
    gap: 0.5rem 1rem;
  }
}

/* A tablet has the seafloor across the top, and the two shells side by side beneath it. */
@media (max-width: 60rem) {
  .page { padding: 0.6rem 0.6rem 4.5rem }

  main {
    grid-template: "seafloor seafloor" auto "brass steel" auto "desk desk" auto / 1fr 1fr;
    align-content: start;
  }

  .frame {
    flex: none;
    width: min(100%, max(48dvh, 23rem));
    aspect-ratio: 616 / 556;
    margin-inline: auto;
  }

  .finished { grid-template-areas: "seafloor seafloor" "desk desk" "brass steel" }
  .desk { flex-wrap: wrap; justify-content: center }

  .finished .desk {
    grid-template: "verdict again" "points scrubber" "history commentary" / minmax(0, 1fr) minmax(0, 1fr);
  }
}

@media (max-width: 44rem) {
  .corner-score { display: grid }
  main { grid-template: "seafloor" "brass" "desk" "steel" / minmax(0, 1fr) }
  .finished { grid-template-areas: "seafloor" "desk" "brass" "steel" }

  /* The commentary changes its height, so it comes after the controls that change it. */
  .finished .desk {
    grid-template: "verdict" "points" "scrubber" "commentary" "history" "again" / minmax(0, 1fr);
  }
}

@media (forced-colors: active) {
  .corner-score { padding: 0.1rem 0.3rem; background: Canvas }
}
