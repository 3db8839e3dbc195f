.paper {
  position: relative;
  margin: 0;
  border-radius: 4px;
  background: var(--sheet);
  box-shadow: 0 1px 2px #38241c40, 0 6px 14px -8px #38241c59;
}

h2 { position: absolute; top: 0.5rem; left: 0.75rem; color: var(--pencil); font-style: italic; pointer-events: none; }

svg {
  display: block;
  width: 100%;
  height: auto;
  overflow: visible;
  background-image: radial-gradient(#3f7fbf30 1px, transparent 1.5px);
  background-size: 10% calc(100% / 11);
  cursor: crosshair;
  touch-action: none;
  user-select: none;
}

svg.tool-move, svg.tool-bend { cursor: default; }
svg.tool-move :global(.picture), svg.tool-bend :global(.picture) { cursor: grab; }

/* This hangs under the paper, and shows only to someone who's using the keyboard. */
.keys {
  position: absolute;
  z-index: 1;
  top: 100%;
  left: 50%;
  margin: 0;
  padding: 0 0.6rem;
  border-radius: 0 0 6px 6px;
  background: var(--ink);
  color: var(--sheet);
  font-size: 0.8rem;
  white-space: nowrap;
  translate: -50%;
  pointer-events: none;
}

svg:not(:focus-visible) + .keys { display: none; }

figcaption {
  display: grid;
  min-height: 2.2rem;
  margin: 0;
  padding: 0.5rem;
  border-top: 1px dashed #38241c26;
  color: var(--muted-foreground);
  font-size: 0.8rem;
  text-align: center;
}

figcaption span { grid-area: 1 / 1; }
.idle { visibility: hidden; }

.centre-line, .mannequin, .selection, .pencil { fill: none; stroke: var(--pencil); stroke-linecap: round; stroke-linejoin: round; }
.centre-line { stroke-width: 12; stroke-dasharray: 120 50 10 50; opacity: 0.5; }
.mannequin { stroke-width: 16; stroke-dasharray: 50 50; opacity: 0.45; }
.level { stroke-width: 9; opacity: 0.55; }
.halo { stroke: white; stroke-width: 50; opacity: 0.85; }
.chosen { stroke-width: 26; }
.load .halo { stroke-width: 34; }
.carried { stroke: #1c8a63; stroke-width: 24; stroke-dasharray: 0 40; }
.left-behind { opacity: 0.4; }
.pencil { stroke-width: 30; }
.nib { stroke: var(--ink); stroke-width: 24; stroke-linecap: round; }
.twin { stroke-width: 26; stroke-dasharray: 40 55; }
.handle { fill: white; stroke-width: 20; cursor: nwse-resize; }
.handle.top_right, .handle.bottom_left { cursor: nesw-resize; }

/* A finger on a sheet draws, so leave it room on each side to scroll by. */
@media (max-width: 760px) {
  .paper { width: min(100% - 3.5rem, 26rem); margin-inline: auto; }
}
