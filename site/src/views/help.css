.help { width: min(42rem, 100% - 2rem); max-width: none; }
h2 { font-size: 1.3rem; }
.halves { display: grid; grid-template-columns: 1.2fr 1fr; gap: 2rem; margin-block: 1rem; }
ol { display: grid; gap: 0.9rem; align-content: start; margin: 0; }
footer { display: flex; justify-content: end; }

@media (max-width: 640px) {
  .halves { grid-template-columns: 1fr; }
}
