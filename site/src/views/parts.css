/* The list takes its height from the sheets beside it, and scrolls. */
.parts { display: flex; flex-direction: column; contain: size; }
p { margin: 0.1rem 0 0.4rem; color: var(--muted-foreground); font-size: 0.8rem; }
.rows { flex: 1; overflow-y: auto; scrollbar-width: thin; }
.rows :global(ul) { gap: 0; }
.rows :global(li) { gap: 0; padding: 0; border: 0; background: none; box-shadow: none; }

.part { display: flex; flex: 1; gap: 0.5rem; align-items: center; width: 100%; min-width: 0; padding: 0.25rem 0.5rem; border-radius: 6px; text-align: left; }
.part:hover { background: #38241c0f; }
.part[aria-pressed="true"] { background: #3f7fbf2e; font-weight: 600; }
.pair { color: var(--muted-foreground); font-size: 0.8rem; }
.names { display: grid; flex: 1; line-height: 1.2; }
.name, .carrier { overflow: hidden; text-overflow: ellipsis; white-space: nowrap; }
.carrier { color: var(--muted-foreground); font-size: 0.72rem; font-weight: 400; }
small { color: var(--muted-foreground); font-style: italic; font-weight: 400; }
.thumbnail { flex: none; width: 22px; height: 22px; }
.thumbnail path { stroke-linecap: round; stroke-linejoin: round; vector-effect: non-scaling-stroke; }
