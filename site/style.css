@import "stet/look";

@palette { color: #e9b866 }

:root {
  --font-heading: "Iowan Old Style", "Palatino Linotype", Palatino, Georgia, "Liberation Serif", serif;
  --space: #04050c;
}

body { margin: 0; background: var(--space); }

.observatory {
  position: fixed;
  inset: 0;
  display: grid;
  grid-template: minmax(0, 1fr) / minmax(0, 1fr);
}
