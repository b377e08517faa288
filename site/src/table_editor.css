.workbench { --panel-width: 29rem }
.preview { align-self: stretch; align-content: start }
.arranging { display: grid; gap: inherit; min-width: 0; margin: 0; padding: 0; border: 0 }

/* Even a disabled handle can be dragged. */
.arranging:disabled { pointer-events: none }

/* The score stays in view while a long table is arranged. */
.tally { --gap: 0.5rem; position: sticky; top: 3.75rem; z-index: 5; overflow-wrap: anywhere }

@media (max-width: 59.99rem) {
  .workbench { display: flex; flex-direction: column; align-items: stretch; gap: 1rem }
  .preview { display: contents }
  .tally { order: -1; padding-block: 0.5rem }
}
