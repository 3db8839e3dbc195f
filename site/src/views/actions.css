.actions { --gap: 0.15rem; }

@media (max-width: 440px) {
  .actions { --gap: 0; flex: 1; justify-content: space-between; }
  .actions > :global(button:not(.icon)) { padding-inline: 0.35rem; }
}
