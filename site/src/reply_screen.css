.with-aside { display: flex; align-items: start; gap: 2rem 3.5rem }
.content { --gap: 1.75rem; flex: 1; min-width: 0 }
aside {
  position: sticky;
  top: 5rem;
  width: 21rem;
  padding: 1.5rem;
  border-radius: var(--radius);
  background: var(--tint);
}

.journey { display: grid; grid-template-columns: repeat(3, 1fr); gap: 0.5rem; margin: 0; padding: 0; list-style: none }
.journey li { display: grid; align-content: start; margin: 0; padding-top: 0.6rem; border-top: 5px solid var(--primary) }
.journey small { color: var(--muted-foreground) }
.journey [aria-current] { color: var(--primary-text) }
.journey [aria-current] ~ li { border-color: var(--border); color: var(--muted-foreground) }

.summary { display: grid; grid-template-columns: 1fr; gap: 0.5rem }
.summary dd + dt { margin-top: 1rem }
.answer { display: inline-flex; align-items: center; gap: 0.5rem; padding: 0.4rem 0.9rem; border-radius: 2rem; background: var(--tint); font-weight: 600; overflow-wrap: anywhere }

.thanks { align-items: center; justify-items: center; max-width: 32rem; margin: 12vh auto 0; text-align: center }
.thanks :global(svg) { width: 5rem; height: 5rem; padding: 1.2rem; border-radius: 50%; background: var(--tint); color: var(--primary-text) }

@media (width < 56rem) {
  .with-aside { flex-direction: column; align-items: stretch }
  aside { position: static; width: auto }
}
