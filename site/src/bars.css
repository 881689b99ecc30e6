.line { display: grid; grid-template-columns: 1fr auto; align-items: end; gap: 0.15rem 0.75rem; font-size: 0.93em }
.label { overflow-wrap: anywhere }
.figure, .unchosen { color: var(--muted-foreground); font-variant-numeric: tabular-nums }
b { margin-inline-end: 0.25rem; color: var(--foreground) }
.unchosen b { color: inherit; font-weight: 400 }
.track { grid-column: 1 / -1; overflow: hidden; border-radius: 3px; background: var(--muted); print-color-adjust: exact }
.fill { height: 0.45rem; background: var(--primary-text) }
