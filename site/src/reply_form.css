form { gap: 2rem }
fieldset { gap: 0.6rem }
legend { margin-bottom: 0.25rem; padding: 0 }
legend h2 { margin: 0 }
button[aria-pressed=true] { background: var(--tint); box-shadow: inset 0 0 0 1px var(--primary) }
input[type=date] { width: auto }
.row :global(.field-error) { order: 1; flex-basis: 100%; color: var(--destructive) }

.choices { display: grid; grid-template-columns: repeat(auto-fill, minmax(17rem, 1fr)); gap: 0.5rem }
.choices.short { grid-template-columns: repeat(3, 1fr); margin-top: 0.35rem }

.choice {
  display: flex;
  align-items: center;
  gap: 0.75rem;
  padding: 0.65rem 0.85rem;
  border: 1px solid var(--border);
  border-radius: var(--radius);
  background: var(--card);
  cursor: pointer;
}
.choice:hover { border-color: var(--primary) }
.choice:has(:checked) { border-color: var(--primary); background: var(--tint) }
.choice :global(svg) { flex: none; width: 1.2rem; height: 1.2rem; color: var(--primary-text) }
.choice span { flex: 1; font-weight: 600; overflow-wrap: anywhere }
.choice small { display: block; color: var(--muted-foreground); font-weight: 400 }
