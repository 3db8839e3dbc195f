.actions { --gap: 0.15rem; }
label:has(:focus-visible) { outline: 2px solid var(--ring); }
