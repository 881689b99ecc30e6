.next-batch {
  display: flex;
  flex-wrap: wrap;
  align-items: center;
  gap: 1rem 2rem;
  margin-bottom: 1.25rem;
  padding: 1.5rem;
  border-radius: calc(var(--radius) * 1.5);
  background: var(--tint);
}
.stack { --gap: 0.75rem; flex: 1 1 24rem }
p { color: var(--muted-foreground) }
button { min-height: 2.75rem; padding-inline: 1.25rem }

.envelopes { display: flex; flex-wrap: wrap; gap: 0.4rem }
.envelopes span {
  display: grid;
  place-items: center;
  width: 2.9rem;
  height: 2.2rem;
  border: 1px dashed var(--muted-foreground);
  border-radius: 0.4rem;
  color: transparent;
}
.envelopes .filled { border: 0; background: var(--primary); color: var(--primary-foreground) }
.envelopes .staying { border: 1px solid var(--primary-text); background: none; color: var(--primary-text) }

@media print { .next-batch { display: none } }
