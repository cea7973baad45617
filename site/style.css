@import "stet/look";

/* The room is always dark and the paper in it is always light, whatever the device prefers. */
@palette { color: #e2b45c; gray: warm }

:root {
  --font-heading: "Iowan Old Style", "Palatino Linotype", Palatino, Georgia, "Liberation Serif", serif;
  --radius: 8px;
  --night: #16110e;
  --brass: #e2b45c;
  --ivory: #f8f1e0;
  --faded: #bcab94;
  --paper: #f6eeda;
  --ink: #2e241b;
  --pencil: #6b5c49;
  --right: light-dark(#1f6b3c, #7fd6a0);
  --wrong: light-dark(#ad2f24, #ff9585);
}

body {
  min-height: 100dvh;
  color: var(--ivory);
  background: radial-gradient(90rem 50rem at 35% -12rem, #4a3320, transparent 70%) no-repeat var(--night);
}

h1, h2, h3 { margin: 0; font-family: var(--font-heading); font-weight: 600; letter-spacing: 0 }
p { margin: 0 }

/* Each key keeps one color wherever it's drawn. */
.key-0 { --key: #f5b731 }
.key-1 { --key: #b39df5 }
.key-2 { --key: #74c969 }
.key-3 { --key: #5ab8f2 }
.key-4 { --key: #f77f9f }
.key-5 { --key: #f58b4c }
.key-6 { --key: #4fd6c4 }
.key-7 { --key: #c3cad4 }

.paper {
  --secondary: #5c451f1c;
  color: var(--ink);
  background: linear-gradient(170deg, #fbf5e6, var(--paper) 60%, #efe4c9);
}

/* A message stays until it's dismissed, so it keeps clear of the notebook's Hint button. */
@media (width >= 62rem) {
  .toasts { --toasts-inset: auto 1.75rem 5.5rem auto }
}

@media (prefers-reduced-motion: reduce) {
  *, ::before, ::after { animation: none !important; transition: none !important }
}
