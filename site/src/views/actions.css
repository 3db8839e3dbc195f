.actions { --gap: 0.15rem; }
label:has(:focus-visible) { outline: 2px solid var(--ring); }

@media (max-width: 440px) {
  .actions { --gap: 0; flex: 1; justify-content: space-between; }
  .actions > :global(:is(button, label):not(.icon)) { padding-inline: 0.35rem; }
}
