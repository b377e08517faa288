.post { display: grid; grid-template-columns: 1fr auto; align-items: start; gap: 0.6rem; max-width: none }
.post > button { margin-top: 1.65rem }
.post > p { grid-column: 1 / -1; max-width: none; font-size: 0.9rem }
