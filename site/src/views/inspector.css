.inspector { display: flex; flex-direction: column; gap: 0.6rem; }
h2, .heading { display: flex; gap: 0.25rem; align-items: center; height: 2.25rem; }
.heading input { flex: 1; min-width: 0; background: var(--sheet); font: 700 1.1rem var(--font-heading); }

/* A press that selects a part swaps these, and mustn't change the page's height. */
p, .options { display: flex; align-items: center; justify-content: space-between; height: 2.5rem; margin: 0; }
p { height: calc(2 * 2.5rem + 0.6rem); color: var(--muted-foreground); font-size: 0.8rem; }
label.options { flex-direction: row; gap: 0.6rem; white-space: nowrap; }
select { flex: 1; width: 0; background-color: var(--sheet); text-overflow: ellipsis; }

.swatches { display: grid; grid-template-columns: repeat(6, minmax(0, 2.8rem)); gap: 0.4rem; }
.swatches button { height: 1.7rem; min-height: 0; border: 1.5px solid var(--ink); border-radius: 55% 45% 50% 48% / 52% 55% 45% 50%; }
.swatches button[aria-pressed="true"] { box-shadow: 0 0 0 2px var(--background), 0 0 0 4px var(--pencil); }
