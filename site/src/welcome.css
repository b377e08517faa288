.welcome {
  display: flex;
  flex-wrap: wrap;
  place-content: center;
  align-items: center;
  gap: 2rem 4rem;
  max-width: 66rem;
  min-height: 100dvh;
  margin-inline: auto;
  padding: 2rem 1.25rem;
}

.pitch { display: grid; flex: 1 1 22rem; gap: 1.25rem }
.pitch > h1 { font-size: clamp(2rem, 5vw, 3.2rem) }
.pitch > p { color: var(--muted-foreground); font-size: 1.1rem }
.either { display: grid; justify-items: start; font-size: clamp(1.3rem, 3vw, 1.9rem) }
.either > em { font: italic 1.15rem var(--font-heading) }
