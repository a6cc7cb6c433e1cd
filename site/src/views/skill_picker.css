/* It overhangs the heading's line, so that Steel's panel stays level with Brass's. */
.skill-picker > :global(button) {
  min-width: 6.2rem;
  min-height: 1.7rem;
  margin-block: -0.5rem;
  padding-block: 0;
  vertical-align: 0.2rem;
}

@media (max-width: 60rem) {
  .skill-picker > :global(button) { min-height: 2rem }
}
