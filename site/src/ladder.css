.in-line { line-height: 2 }
.level { padding: 0.2em 0.5em; border-radius: 0.4em; background: var(--selected); box-decoration-break: clone }
.level code { padding: 0; background: none; color: var(--primary-text); font-size: 0.95em; font-weight: 700 }
.unplaced { font-size: 0.9rem }
