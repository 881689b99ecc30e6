label { max-width: 24rem }
select { width: 100% }
p { max-width: none }
.headline { display: grid; gap: 0.15rem; color: var(--muted-foreground) }
strong { margin-inline-end: 0.25rem; color: var(--foreground); font-size: 1.75rem; line-height: 1.2 }
