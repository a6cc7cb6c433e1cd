.choices {
  display: grid;
  grid-template-columns: repeat(3, 1fr);
  gap: 0.4rem;
  --gem-size: 2.3rem;
}

.choice {
  display: flex;
  flex-direction: column;
  align-items: center;
  gap: 0;
  min-width: 0;
  padding: 0.25rem 0.1rem 0.35rem;
  border: 1px solid var(--line);
  border-radius: 0.6rem;
  background: color-mix(in srgb, var(--ore) 10%, transparent);
  color: var(--foreground);
  font-size: 0.82rem;
  opacity: 1;
}

.choice:enabled { border-color: var(--route); cursor: pointer }
.choice:enabled:hover { background: color-mix(in srgb, var(--ore) 28%, transparent) }
.blocked { background: none; color: var(--muted-foreground) }
.blocked :global(.gem-icon) { opacity: 0.65 }

span {
  display: flex;
  align-items: center;
  gap: 0.15rem;
  white-space: nowrap;
}

.warm { color: var(--warm); font-weight: 600 }
.rest { grid-column: 1 / -1 }

.caption {
  margin: -0.2rem 0 -0.25rem;
  color: var(--muted-foreground);
  font-size: 0.8rem;
  text-align: center;
}

.imagined { color: var(--route) }

/* In a short window, the shell needs the room more. */
@media (width > 60rem) and (max-height: 43rem) {
  .choices { gap: 0.25rem 0.4rem; --gem-size: 1.7rem }
  .choice { padding-block: 0.1rem }
  .rest { min-height: 1.9rem }
}

@media (max-width: 60rem) {
  .choices { grid-template-columns: 1fr; --gem-size: 2rem }
  .choice { flex-direction: row; gap: 0.3rem; padding: 0.2rem 0.4rem }
  .caption { min-height: 2lh; align-content: end; line-height: 1.2 }
  .rest { padding-inline: 0.2rem }
}
