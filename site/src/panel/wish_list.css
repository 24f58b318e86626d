form, li { display: grid; grid-template-columns: minmax(0, 1fr) auto; align-items: center; gap: 6px; }
li { margin: 0; }

/* This leaves room for a toast, which would cover the last row. */
.saved { padding-bottom: 3.5rem; }
