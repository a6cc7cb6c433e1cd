h2 { margin: 0; font: 700 1.6rem var(--font-heading) }
fieldset { display: grid; gap: 0.4rem }

.rival {
  display: flex;
  align-items: center;
  gap: 0.75rem;
  padding: 0.45rem 0.75rem;
  border: 1px solid var(--line);
  border-radius: 0.6rem;
  cursor: pointer;
}

.rival:has(:checked) { border-color: var(--primary) }
.rival span { display: grid }
