.stage { --bed-height: clamp(240px, 36vh, 440px); --full-width: calc(var(--bed-height) * 0.87); }

.bed {
  position: relative;
  container-type: inline-size;
  height: var(--bed-height);
  overflow: hidden;
  border: 2px solid var(--ink);
  border-radius: 18px;
}

/* Lamplight falls on the middle of the bed. */
.bed::after {
  content: "";
  position: absolute;
  inset: 0;
  background: radial-gradient(ellipse 75% 130% at 50% 35%, transparent 45%, #1a1c4a55);
  pointer-events: none;
}

/* The bear's picture is one sheet in size, but its ink may need less room than that, or more.
   A wide bear travels less far, leaving 5% for its bounce, and shrinks only if that isn't enough. */
#track {
  --widest: calc(100cqw / var(--sheets-across));
  --tallest: calc(var(--full-width) * 1.1 / var(--sheets-down));
  --bear-width: min(var(--full-width), var(--widest), var(--tallest) / 1.1);
  position: absolute;
  z-index: 1;
  inset: 0;
  width: min(100% - var(--bear-width) * max(1, var(--sheets-across) * 1.05), var(--bed-height) * 3.4);
  margin: auto;
}

.sleeper { position: absolute; top: calc(2% + (var(--full-width) - var(--bear-width)) * 1.1 / 2); width: var(--bear-width); translate: -50%; }
.bear { position: relative; display: block; width: 100%; aspect-ratio: 1 / 1.1; padding: 0; background: none; border-radius: 30%; cursor: pointer; touch-action: pan-y; }
.bear:active { cursor: grabbing; }

.bear svg {
  position: absolute;
  top: 50%;
  left: 50%;
  max-width: var(--widest);
  max-height: var(--tallest);
  overflow: visible;
  translate: -50% -50%;
  filter: drop-shadow(6px 7px 0 #14183a47);
}

.grumble, .vacant {
  position: absolute;
  margin: 0;
  padding: 0.35em 0.8em;
  border: 2px solid var(--ink);
  border-radius: 1em;
  background: var(--sheet);
  font: italic 600 1.1rem var(--font-heading);
  pointer-events: none;
}

.grumble { top: 22%; left: 82%; width: max-content; max-width: 30vw; border-bottom-left-radius: 0; }
.on-right .grumble { right: 82%; left: auto; border-radius: 1em 1em 0; }
.grumble:empty { opacity: 0; }
.vacant { top: 62%; left: 50%; width: max-content; max-width: 80vw; translate: -50%; text-align: center; }

.snore { position: absolute; top: 30%; left: 78%; pointer-events: none; }
.on-right .snore { left: 16%; --drift: -1; }

.snore span {
  position: absolute;
  color: #31486f;
  font: italic 700 1.6rem var(--font-heading);
  animation: snore 3.6s linear infinite;
}

.snore span:nth-child(2) { animation-delay: -1.2s; }
.snore span:nth-child(3) { animation-delay: -2.4s; }

@keyframes snore {
  from { opacity: 0; scale: 0.6; }
  25%, 70% { opacity: 1; }
  to { opacity: 0; scale: 1.4; translate: calc(var(--drift, 1) * 2.4em) -3em; }
}

@media (prefers-reduced-motion: reduce) {
  .snore span { animation-play-state: paused; }
}

.controls { display: grid; grid-template-columns: 11.5rem 1fr 11.5rem; gap: 1rem; align-items: center; margin-top: 0.6rem; }
.buttons { display: flex; gap: 0.75rem; align-items: center; }
.controls > input { width: 100%; }
.reading { margin: 0; color: var(--muted-foreground); font-variant-numeric: tabular-nums; text-align: right; }
.reading.drawn { color: var(--primary-text); font-weight: 600; }

@media (max-width: 640px) {
  .controls { grid-template-columns: auto 1fr; gap: 0.4rem 1rem; }
  .controls > input { grid-area: 2 / 1 / 3 / 3; }

  /* On a small phone this takes two lines, which mustn't be taller than the button beside it. */
  .reading { line-height: 1.1; }
}
