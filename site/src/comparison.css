.cell { display: grid; justify-items: start; padding-block: 0.3rem; color: inherit; text-decoration: none }
a.cell:hover small { text-decoration: underline }
.invitation { color: var(--primary-text); font-weight: 600 }
.outcome small:not(.success, .danger) { color: var(--muted-foreground) }
.outcome .danger { font-weight: 600 }
