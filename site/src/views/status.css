.prompt { margin: 0; outline: none; text-align: center }

b {
  margin-right: 0.4rem;
  color: var(--muted-foreground);
  font-weight: 500;
  white-space: nowrap;
}

/* There's room for two lines, so that the seafloor doesn't jump as the words change. */
@media (max-width: 60rem) {
  .prompt { min-height: 2lh; align-content: center; line-height: 1.25 }
}
