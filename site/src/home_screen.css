h1 { font-size: 2.4rem }
.about { white-space: pre-line; overflow-wrap: anywhere }

.up-next {
  display: grid;
  justify-items: center;
  gap: 0.9rem;
  padding: 2rem 1rem 1.5rem;
  background: radial-gradient(60rem 14rem at 50% 0, var(--selected), transparent), var(--card);
  text-align: center;
}

.next { max-width: none; font-size: clamp(1.2rem, 3.6vw, 2.1rem) }
.done { display: grid; gap: 0.4rem; width: min(100%, 18rem); margin-top: 0.6rem }
.divisive { display: grid; align-content: space-between; gap: 0.5rem; color: inherit; text-decoration: none }
.divisive:hover { border-color: var(--ring) }
