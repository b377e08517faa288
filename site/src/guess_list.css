details { padding: 0; border: 0 }
.figure { padding-block: 0; font-weight: 600 }
.guesses .stack { --gap: 0.75rem; margin-top: 0.75rem }
label { max-width: 14rem }

/* Hundreds of guesses scroll in a box of their own, so the rest of the screen stays within reach. */
.groups { max-height: min(30rem, 65dvh); overflow-y: auto; scroll-padding-block: 3rem 2rem }

/* The last row in view fades, to show that there are more. */
.groups::after { content: ""; display: block; position: sticky; bottom: 0; height: 1.75rem; background: linear-gradient(transparent, var(--card)); pointer-events: none }

h3 { position: sticky; top: 0; margin: 0; padding-block: 0.4rem; background: var(--card); font-family: inherit; font-weight: 400 }
ul { display: grid; grid-template-columns: repeat(auto-fill, minmax(9.5rem, 1fr)); gap: 0.3rem; margin: 0; padding: 0; list-style: none }
li { display: grid; margin: 0 }

.guess {
  display: flex;
  align-items: center;
  justify-content: space-between;
  gap: 0.4rem;
  padding: 0.2rem 0.5rem;
  border-radius: 0.35rem;
  background: var(--muted);
  color: var(--foreground);
  font-size: 0.9rem;
  text-decoration: none;
}

.guess small { color: var(--primary-text) }
.guess.posted { background: var(--selected) }
a.guess:hover { box-shadow: inset 0 0 0 1px var(--ring) }
