.cards { display: grid; grid-template-columns: repeat(auto-fill, minmax(min(21.5rem, 100%), 1fr)); gap: 0.75rem }
figure { display: grid; align-content: start; gap: 0.55rem; margin: 0; padding: 1rem; break-inside: avoid }
h3 { display: flex; align-items: center; gap: 0.45rem; font-size: 1em }
h3 :global(svg) { flex: none; color: var(--primary-text) }
