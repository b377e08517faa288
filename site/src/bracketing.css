.bracketing { display: grid; justify-items: center; gap: 1.25rem; padding: 2.25rem 1rem; text-align: center }
.bracketing:focus { outline: none }
.bracketing > .muted { max-width: 32rem; font-size: 0.9rem }
.prompt { font-family: var(--font-heading); font-size: 1.3rem }
.stage { display: grid; place-items: center; min-height: 6.5rem; font-size: clamp(1.25rem, 3.6vw, 2.2rem) }

.parts {
  display: flex;
  flex-wrap: wrap;
  align-items: center;
  justify-content: center;
  gap: 0.5em 0.4em;
  padding: 0;
  background: none;
  font-size: 1em;
  white-space: normal;
}

.pick {
  min-width: max(1.6em, 44px);
  min-height: max(1.6em, 44px);
  padding: 0 0.35em;
  border: 2px solid color-mix(in oklab, var(--primary) 35%, transparent);
  border-radius: 0.35em;
  background: var(--selected);
  color: var(--primary-text);
  font: inherit;
  font-weight: 700;
  text-align: center;
  transition: background 0.12s, color 0.12s;
}

@media (hover: hover) {
  .pick:hover { background: var(--primary); color: var(--primary-foreground) }
}
