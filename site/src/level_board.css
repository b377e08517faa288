.level {
  display: flex;
  align-items: center;
  gap: 0.15rem;
  padding: 0.3rem;
  border-radius: var(--radius);
  background: var(--muted);
  box-shadow: inset 0 0 0 1px var(--border);
}

.slot { flex: 1; align-items: center; gap: 0.3rem; min-width: 0; min-height: 2.2rem; margin: 0; padding: 0 }
.slot :global(li) { gap: 0; min-height: 0; padding: 0 0.6rem 0 0 }
.slot :global(li > button) { height: 2rem; min-height: 0 }
code { padding: 0; background: none; color: var(--primary-text); font-size: 1rem; font-weight: 700 }

/* A gap keeps its height during a drag, so the levels don't move under the pointer. */
.gap { position: relative; height: 1.35rem }
.gap .slot { position: absolute; inset: 0; z-index: 1; align-content: center; min-height: 0; padding-inline: 0.35rem }

.holding .gap::before {
  content: "new level";
  position: absolute;
  inset: 0.2rem 0;
  display: grid;
  place-content: center;
  border: 1px dashed var(--ring);
  border-radius: var(--radius);
  color: var(--primary-text);
  font-size: 0.75rem;
  line-height: 1;
}
