.camps { display: grid; gap: 0.75rem; padding: 0; list-style: none }
.camp { display: flex; flex-wrap: wrap; align-items: center; gap: 1rem 2.5rem; margin: 0 }
.camp.mine { border-color: var(--ring); box-shadow: 0 0 0 1px var(--ring) }
.about { display: grid; flex: 1 1 20rem; gap: 0.5rem; min-width: 0 }
.about h2 { font-size: 1.35rem; font-weight: 400 }
.names, .tables { font-size: 0.9rem; overflow-wrap: anywhere }
.verdict { color: var(--foreground); font-weight: 600 }

.glossary { display: flex; flex-wrap: wrap; justify-content: center; gap: 0.5rem 1.75rem }
.glossary > div { display: flex; align-items: center; gap: 0.5rem }
.glossary dd { margin: 0; color: var(--muted-foreground) }
