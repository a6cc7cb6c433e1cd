.help { width: min(52rem, 100vw - 1.5rem); max-width: none }
h2 { margin: 0; outline: none; font: 700 1.6rem var(--font-heading) }

.lesson {
  display: flex;
  flex-wrap: wrap;
  align-items: center;
  justify-content: center;
  gap: 1rem 1.5rem;
  --gem-size: 1.7rem;
}

figure { flex: 0 0 15rem; margin: 0 }

ol {
  flex: 1 1 20rem;
  display: grid;
  gap: 0.6rem;
  margin: 0;
  padding-left: 1.2rem;
}

li { margin: 0 }
b { color: var(--primary-text) }
.lesson :global(.gem-icon) { display: inline-block; margin-block: -0.4rem }
footer { display: flex; justify-content: end }
