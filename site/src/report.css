hgroup p { max-width: none }
.stats { grid-template-columns: repeat(4, 1fr) }
.top-reason { grid-column: span 2 }
.sizes { max-width: 36rem; margin-bottom: 0.75rem }

@media (width < 56rem) {
  .stats { grid-template-columns: repeat(2, 1fr) }
}
