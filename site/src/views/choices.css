.choices {
  position: relative;
  display: grid;
  grid-template-columns: repeat(3, 1fr);
  gap: 0.4rem;
  --gem-size: 2.3rem;
}

.choice {
  display: flex;
  flex-direction: column;
  align-items: center;
  gap: 0;
  min-width: 0;
  padding: 0.25rem 0.1rem 0.35rem;
  border: 1px solid var(--line);
  border-radius: 0.6rem;
  background: color-mix(in srgb, var(--ore) 10%, transparent);
  color: var(--foreground);
  font-size: 0.82rem;
  opacity: 1;
}

.choice:enabled { border-color: var(--route); cursor: pointer }
.choice:enabled:hover { background: color-mix(in srgb, var(--ore) 28%, transparent) }
.blocked { background: none; color: var(--muted-foreground) }
.blocked :global(.gem-icon) { opacity: 0.35 }

span {
  display: flex;
  align-items: center;
  gap: 0.15rem;
  white-space: nowrap;
}

.warm { color: var(--warm); font-weight: 600 }
.rest { position: absolute; inset: 0.3rem 0.4rem auto; min-height: 2.25rem }

.caption {
  margin: -0.2rem 0 -0.25rem;
  color: var(--muted-foreground);
  font-size: 0.8rem;
  text-align: center;
}

.imagined { color: var(--route) }

@media (max-width: 60rem) {
  .choices { grid-template-columns: 1fr; --gem-size: 2rem }
  .choice { flex-direction: row; gap: 0.3rem; padding: 0.2rem 0.4rem }
  .caption { min-height: 2lh; align-content: end; line-height: 1.2 }
  .rest { position: static; padding-inline: 0.2rem }
}
