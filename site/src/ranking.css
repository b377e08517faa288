.ranking { display: grid; gap: 0.6rem; padding: 0; list-style: none }

.ranking > li {
  position: relative;
  display: grid;
  grid-template-columns: 2rem minmax(0, 1fr) 13rem;
  align-items: center;
  gap: 0.6rem 1rem;
  margin: 0;
  padding: 0.9rem 1.1rem;
}

.ranking > li:hover { border-color: var(--ring) }
.leading .place { color: var(--success) }
.place { color: var(--muted-foreground); font: 700 1.9rem var(--font-heading); text-align: center }
.about { display: grid; gap: 0.3rem; overflow-wrap: anywhere }
.about .row { align-items: baseline; row-gap: 0.2rem }
h3 { font-size: 1.3rem }

/* The link covers its whole card. */
h3 a { color: inherit; text-decoration: none }
h3 a::after { content: ""; position: absolute; inset: 0 }

.score { display: grid; gap: 0.3rem; color: var(--muted-foreground); font-size: 0.9rem }
.score strong { color: var(--foreground); font-size: 1.6rem }

.partial {
  display: flex;
  align-items: center;
  gap: 0.75rem;
  padding: 0.7rem 1rem;
  border-radius: var(--radius);
  background: var(--warning-soft);
}

.partial > p { flex: 1; max-width: none; margin: 0 }

@media (max-width: 40rem) {
  .ranking > li { grid-template-columns: 2rem minmax(0, 1fr) }
  .ranking .score { grid-column: 2 }
}
