h2 { font-size: 1.3rem; }
p { margin-block: 0.5rem 1rem; }
footer { display: flex; gap: 0.5rem; justify-content: end; }
