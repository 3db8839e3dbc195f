.tools { display: flex; flex-direction: column; gap: 0.25rem; }
button { flex-direction: column; gap: 0.15rem; height: auto; padding: 0.45rem 0.25rem; font-size: 0.78rem; }
button[aria-pressed="true"] { background: var(--ink); color: var(--sheet); }
label { display: flex; flex-direction: column; gap: 0.25rem; align-items: center; padding-top: 0.7rem; border-top: 1px dashed #38241c40; font-size: 0.78rem; line-height: 1.15; text-align: center; }

@media (max-width: 760px) {
  .tools { position: sticky; z-index: 2; top: 0; flex-flow: row wrap; justify-content: center; padding-block: 0.25rem; background: var(--background); }
  button { flex: 1; }
  label { flex-direction: row; gap: 0.4rem; padding: 0.25rem; border: 0; }
}
