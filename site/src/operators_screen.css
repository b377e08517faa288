.operators {
  display: grid;
  grid-template-columns: repeat(auto-fill, minmax(min(100%, 15rem), 1fr));
  gap: 0.5rem;
  padding: 0;
  list-style: none;
}

.operators > li {
  display: flex;
  align-items: center;
  gap: 0.6rem;
  min-height: 3rem;
  margin: 0;
  padding: 0.4rem 0.6rem;
  border: 1px solid var(--border);
  border-radius: var(--radius);
  background: var(--card);
}

.meaning { flex: 1; min-width: 0; overflow-wrap: anywhere }

@media (min-width: 40rem) {
  .new-operator { display: grid; grid-template-columns: 12rem 1fr auto; align-items: start; max-width: none }
  .new-operator > button { margin-top: 1.65rem }
}
