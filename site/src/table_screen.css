blockquote { margin: 0; padding: 0; font: italic 1.05rem/1.45 var(--font-heading); white-space: pre-line; overflow-wrap: anywhere }
.score-parts { color: var(--muted-foreground); font-size: 0.9rem }
