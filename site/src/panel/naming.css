form { display: grid; gap: 6px; }
form .primary { flex: 1; }

.note { font: italic 1.05rem / 1.4 var(--font-heading); }
