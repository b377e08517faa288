.tree { max-width: 100%; height: auto; font: 13px var(--font-code); font-variant-ligatures: none }
line { stroke: var(--input); stroke-width: 1.25; stroke-linecap: round }
rect { fill: var(--selected); stroke: var(--ring) }
text { fill: var(--foreground); text-anchor: middle; dominant-baseline: central }
text.operator { fill: var(--primary-text); font-weight: 700 }
