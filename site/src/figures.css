.bar { height: 0.5rem; overflow: hidden; border-radius: 1rem; background: var(--secondary) }
.bar > div { height: 100%; border-radius: inherit; background: var(--chart-1); transition: width 0.3s }
.bar.warm > div { background: var(--warning-mark) }
