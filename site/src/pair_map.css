.pairs :global(:is(td, th)) { height: auto; padding: 2px; border: 0; text-align: center }
.pairs :global(th) { padding-block: 0.4rem; color: var(--primary-text); font: 700 1rem var(--font-code); font-variant-ligatures: none }
.pairs :global(th:first-child) { color: var(--muted-foreground); font: 0.85rem var(--font-sans) }
.pairs :global(th > *) { justify-content: center }

.square {
  position: relative;
  display: grid;
  place-items: center;
  min-width: 5rem;
  height: 2.25rem;
  border-radius: 0.35rem;
  background: var(--accent);
  color: var(--foreground);
  font-size: 0.85rem;
  font-weight: 600;
  text-decoration: none;
  white-space: nowrap;
}

.square.left { background: var(--tint-3); color: var(--ink-3) }
.square.right { background: var(--tint-2); color: var(--ink-2) }
.square.unasked { background: var(--muted); color: color-mix(in oklab, var(--input) 55%, transparent) }
a.square:hover { color: var(--foreground); box-shadow: inset 0 0 0 1px var(--ring) }
