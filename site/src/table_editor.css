.workbench { --panel-width: 29rem }

/* The score stays in view while a long table is arranged. */
.tally { --gap: 0.5rem; position: sticky; top: calc(var(--look-bars) + 0.5rem); z-index: 5 }
.preview { align-self: stretch; align-content: start }
