@import "stet/look";

@palette { color: #b4512f; gray: warm }

:root {
  --ink: #38241c;
  --sheet: #fffcf4;
  --pencil: #3f7fbf;
  --radius: 10px;
  --font-heading: "Iowan Old Style", "Palatino Linotype", Palatino, Georgia, serif;
}

:root, .light { --background: light-dark(#f7efdf, #1c1512); }

h2 { margin: 0; font: 700 1.1rem var(--font-heading); }
