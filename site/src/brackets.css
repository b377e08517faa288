.expression { padding: 0; background: none; font-size: 1em; line-height: 1.9; white-space: normal }
b { color: var(--primary-text); unicode-bidi: isolate }
i { color: var(--ink); font-style: normal; font-weight: 700 }

.group {
  padding: calc(var(--height) * 0.07em) 0.08em;
  border-radius: 0.4em;
  background: var(--tint);
  box-decoration-break: clone;
}

.height-1 { --height: 1; --tint: var(--tint-3); --ink: var(--ink-3) }
.height-2 { --height: 2; --tint: var(--tint-2); --ink: var(--ink-2) }
.height-3 { --height: 3; --tint: var(--tint-5); --ink: var(--ink-5) }
.height-4 { --height: 4; --tint: var(--tint-6); --ink: var(--ink-6) }
