.page { display: flex; flex-direction: column; gap: 0.6rem; min-height: max(100dvh, 43rem); padding: 0.6rem 1.1rem 1rem; background: radial-gradient(ellipse at 50% 42%, #10293a, #07141f 55%, #03090f) }
h1 { margin: 0; font-size: 1.5rem }

main { flex: 1; display: grid; grid-template: "brass seafloor steel" 1fr "planner planner planner" auto / minmax(17rem, 1fr) 1.8fr minmax(17rem, 1fr); gap: 0.75rem; width: 100%; max-width: 110rem; margin-inline: auto }
main > :global(.brass) { grid-area: brass }
main > :global(.steel) { grid-area: steel }
.seafloor { grid-area: seafloor; display: flex; flex-direction: column; gap: 0.4rem }
.frame { flex: 1; position: relative }
.frame :global(.board) { position: absolute; inset: 0 }
.planner { grid-area: planner; display: flex; gap: 1rem; margin: 0; padding: 0.6rem 0.9rem; border: 1px solid var(--line); border-radius: 1rem; background: var(--glass) }
