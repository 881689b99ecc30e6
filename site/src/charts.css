p { max-width: none; margin: 0 }

.reason { display: flex; gap: 0.75rem }
figcaption { display: grid; flex: 1; align-content: start; gap: 0.15rem }
figcaption :global(h3) { margin-bottom: 0.35rem }
figcaption p { color: var(--muted-foreground) }
strong { margin-inline-end: 0.25rem; color: var(--foreground); font-size: 1.75rem; line-height: 1.2 }
.unchosen strong { color: var(--muted-foreground); font-weight: 400 }

.plot { display: flex; gap: 0.25rem }
.column { width: 1.15rem; color: var(--muted-foreground); font-size: 0.7rem; text-align: center }
.track { display: flex; align-items: end; height: 4.75rem; margin-bottom: 0.2rem; overflow: hidden; border-radius: 3px; background: var(--muted) }
.bar { width: 100%; background: color-mix(in oklab, var(--primary-text) 45%, var(--card)) }
.current { color: var(--foreground); font-weight: 700 }
.current .bar { background: var(--primary-text) }

.return-row { display: grid; grid-template-columns: 6.5rem 1fr; align-items: center }
.return-row small { display: block; color: var(--muted-foreground); font-weight: 400 }
.split-bar { display: flex; gap: 2px; overflow: hidden; border-radius: 0.35rem; line-height: 1.6rem; text-align: center }
.split-bar span { min-width: 1rem }
.current .split-bar { line-height: 2.5rem }
.legend { --gap: 1.25rem; justify-content: center }
.legend i { display: inline-block; width: 0.75rem; height: 0.75rem; margin-inline-end: 0.4rem; border-radius: 3px }

.yes { background: #26746c; color: white }
.maybe { background: #e6d7b4; color: #3b3220 }
.no { background: #b2503a; color: white }
.plot, .returns { print-color-adjust: exact }
