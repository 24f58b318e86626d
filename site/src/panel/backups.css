.differences { overflow: hidden; border: 1px solid var(--border); border-radius: var(--radius); }
.differences p { padding: 6px 12px; color: var(--gold); background: var(--card); }
.differences li { margin: 0; padding: 4px 12px; }

/* This height cuts through a fifth row, which shows that the list goes on. */
.differences ul { max-height: 13rem; padding: 0; overflow-y: auto; list-style: none; }
.differences ul:focus-visible { outline-offset: -2px; }
