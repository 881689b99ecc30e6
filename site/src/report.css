.reasons { display: grid; grid-template-columns: repeat(auto-fill, minmax(min(21.5rem, 100%), 1fr)); gap: 0.75rem }
hgroup p { max-width: none }
.stats { grid-template-columns: repeat(4, 1fr) }
.top-reason { grid-column: span 2 }

@media (width < 56rem) {
  .stats { grid-template-columns: repeat(2, 1fr) }
}
