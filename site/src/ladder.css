.in-line { line-height: 2.1 }
.level { display: inline-block; padding: 0 0.5em; border-radius: 0.4em; background: var(--selected); line-height: 1.65 }
.level code { padding: 0; background: none; color: var(--primary-text); font-size: 0.95em; font-weight: 700 }
.unplaced { font-size: 0.9rem }

.ladder ol { margin: 0.25rem 0; padding: 0 0 0 0.75rem; border-inline-start: 3px solid var(--ring); list-style: none }
.ladder li { display: flex; align-items: center; gap: 1rem; margin: 0; padding: 0.45rem 0 }
.ladder li + li { border-top: 1px solid var(--border) }
.ladder li > .row { --gap: 0.35rem; flex: 1 }
