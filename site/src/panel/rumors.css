strong { color: var(--gold); }
em { margin: 2px 0; font: italic 0.98rem / 1.3 var(--font-heading); }
