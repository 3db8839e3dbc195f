.depth-map { display: flex; flex: 1; flex-direction: column; margin: 0; }
svg { flex: 1 1 11rem; width: 100%; height: 0; min-height: 11rem; }
figcaption { margin: 0.25rem 0 0; color: var(--muted-foreground); font-size: 0.8rem; text-align: center; }
ellipse { fill-opacity: 0.6; stroke: #38241c80; stroke-width: 14; }
.orbit { fill: none; stroke: var(--pencil); stroke-width: 14; stroke-dasharray: 50 60; opacity: 0.6; }
.eye { fill: var(--sheet); stroke: var(--ink); stroke-width: 26; }
.pin { fill: var(--ink); }
.pin.chosen { fill: var(--pencil); stroke: white; stroke-width: 30; }
