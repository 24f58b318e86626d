form { display: grid; gap: 10px; }
form .primary { flex: 1; }

.fields, .bounds { display: grid; grid-template-columns: repeat(2, minmax(0, 1fr)); }
.fields { gap: 8px 12px; }
.fields :is(label, .bounds) { gap: 2px 4px; }
.fields span { grid-column: 1 / -1; color: var(--muted-foreground); font-size: 0.75rem; }
.fields :is(input, select) { width: 100%; min-width: 0; }
