.tools { display: flex; flex-direction: column; gap: 0.25rem; }
button { flex-direction: column; gap: 0.15rem; height: auto; padding: 0.45rem 0.25rem; font-size: 0.78rem; }
button[aria-pressed="true"] { background: var(--ink); color: var(--sheet); }

@media (max-width: 760px) {
  .tools { position: sticky; z-index: 2; top: 0; flex-direction: row; padding-block: 0.25rem; background: var(--background); }
  button { flex: 1; }
}
