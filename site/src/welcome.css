.welcome {
  display: grid;
  grid-template-columns: minmax(0, 30rem) 24rem;
  place-content: center;
  align-items: center;
  gap: 2.5rem 5rem;
  min-height: 100dvh;
  padding: 2rem 1.25rem;
  background: radial-gradient(70rem 45rem at 10% 0%, var(--tint), transparent);
}
.pitch { --gap: 1.75rem }
h1 { font-size: clamp(1.9rem, 4vw, 2.9rem); line-height: 1.12 }

@media (width < 56rem) {
  .welcome { grid-template-columns: minmax(0, 24rem) }
}
