@import "stet/look";

@palette { color: #5b3fd1; gray: warm }

:root {
  --font-heading: "Iowan Old Style", "Palatino Linotype", Palatino, Georgia, "Liberation Serif", serif;
  --font-code: ui-monospace, "SF Mono", Menlo, Consolas, "DejaVu Sans Mono", monospace;
  --font-size: 15px;
}

h1 { font-size: 1.9rem; overflow-wrap: anywhere }
hgroup, .list { overflow-wrap: anywhere }
h2, h3 { font-family: var(--font-heading) }
h2 { font-size: 1.45rem }
.card p { margin: 0 }

/* Ligatures would draw an operator such as |> as something other than what's typed. */
code, input.code { font-family: var(--font-code); font-variant-ligatures: none }

.logo { padding: 0; background: none; color: var(--primary-text); font-weight: 700 }
.short-form { max-width: 28rem }

/* A panel beside a wider column, which goes under it on a narrow screen. */
.beside { display: grid; grid-template-columns: minmax(0, 1fr); align-items: start; gap: 1.5rem 2rem }

@media (min-width: 60rem) {
  .beside { grid-template-columns: var(--panel-width, 22rem) minmax(0, 1fr) }
}

.symbol {
  display: inline-block;
  min-width: 2.2em;
  padding: 0.15em 0.5em;
  border-radius: 0.4em;
  background: var(--selected);
  color: var(--primary-text);
  font-size: 1rem;
  font-weight: 700;
  text-align: center;
  white-space: nowrap;
}

/* Signing in */

.sign-in { width: 100%; max-width: 24rem; margin-inline: auto }
.signed-out { visibility: hidden }
.sign-in-again { width: 26rem; border: 0; background: none; box-shadow: none }
.sign-in-again[open] { display: grid; gap: 1rem }
.sign-in-again > .row { order: -1 }
.sign-in-again::backdrop { background: var(--background) }
fieldset[name=code] { display: contents }
