header {
  display: flex;
  align-items: center;
  gap: 0.5rem;
  width: 100%;
  max-width: 110rem;
  margin-inline: auto;
}

hgroup {
  flex: 1;
  display: flex;
  flex-wrap: wrap;
  align-items: baseline;
  gap: 0 1rem;
  min-width: 0;
}

h1 { margin: 0; font-size: 1.6rem }
p { margin: 0; color: #9db2c1 }
.try { display: flex; flex-wrap: wrap; align-items: baseline; gap: 0.25rem 0.6rem }
.seed { color: var(--muted-foreground); font-size: 0.85rem; white-space: nowrap }

@media (max-width: 60rem) {
  header { flex-wrap: wrap; gap: 0.25rem }
  hgroup { flex-basis: 100% }
  .seed { margin-right: auto }
}

@media (max-width: 44rem) {
  h1 { font-size: 1.35rem }
  p { font-size: 0.85rem }
}
