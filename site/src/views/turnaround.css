.turnaround { margin-top: 1rem; }
hgroup { display: flex; flex-wrap: wrap; gap: 0 1rem; align-items: baseline; margin-bottom: 0.5rem; }
hgroup p { margin: 0; color: var(--muted-foreground); }
ol { display: grid; grid-template-columns: repeat(8, 1fr); gap: 0.5rem; margin: 0; padding: 0; list-style: none; }
li { margin: 0; padding: 0.5rem 0.25rem 0.25rem; border-radius: var(--radius); color: var(--muted-foreground); text-align: center; }
li.drawn { background: var(--sheet); box-shadow: 0 1px 3px #38241c33; color: var(--primary-text); font-weight: 600; }
svg { display: block; width: 100%; aspect-ratio: 10 / 11; }

@media (max-width: 760px) {
  ol { grid-template-columns: repeat(4, 1fr); }
}
