.actions { --gap: 0.15rem; }
