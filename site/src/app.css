main { display: grid; grid-template-columns: minmax(0, 1fr); gap: 0.75rem; max-width: 1560px; margin: auto; padding: 0.75rem clamp(0.75rem, 2vw, 1.5rem) 3rem; }
header { display: flex; flex-wrap: wrap; gap: 0.25rem 1rem; align-items: center; }
hgroup { display: flex; flex: 1 1 18rem; flex-wrap: wrap; gap: 0 1rem; align-items: baseline; }
h1 { margin: 0; color: var(--ink); font-size: 1.7rem; font-style: italic; }
hgroup p { margin: 0; color: var(--muted-foreground); }

.board {
  display: grid;
  grid-template: "parts tools front side inspector" / minmax(12rem, 0.6fr) 3.75rem 1fr 1fr minmax(14.5rem, 0.7fr);
  gap: 0.75rem;
}

.board :global(.parts) { grid-area: parts; }
.board :global(.tools) { grid-area: tools; }
.board :global(.front) { grid-area: front; }
.board :global(.side) { grid-area: side; }
.board :global(.inspector) { grid-area: inspector; }

@media (max-width: 1100px) {
  .board { grid-template: "tools front side" ". parts inspector" minmax(20rem, auto) / 3.75rem 1fr 1fr; }
}

@media (max-width: 760px) {
  .board { display: flex; flex-direction: column; }
  .board :global(.parts) { order: 1; height: 20rem; }
}
