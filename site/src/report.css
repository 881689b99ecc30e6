.reasons { display: grid; grid-template-columns: repeat(auto-fill, minmax(min(21.5rem, 100%), 1fr)); gap: 0.75rem }
hgroup p { max-width: none }
.stats { grid-template-columns: repeat(4, 1fr) }
.top-reason { grid-column: span 2 }
.sizes { display: grid; gap: 0.55rem; max-width: 36rem; margin: 0 0 0.75rem; padding: 1rem; break-inside: avoid }
.sizes h3 { font-size: 1em }

@media (width < 56rem) {
  .stats { grid-template-columns: repeat(2, 1fr) }
}
