.prompt { margin: 0; text-align: center }
b { margin-right: 0.4rem; color: var(--muted-foreground); font-weight: 500; white-space: nowrap }
