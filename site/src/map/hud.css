header {
  position: absolute;
  top: 16px;
  left: 20px;
  display: grid;
  justify-items: start;
  gap: 8px;
  pointer-events: none;
}

h1 {
  margin: 0;
  font: 400 1.5rem / 1.2 var(--font-heading);
  letter-spacing: 0.01em;
  text-shadow: 0 0 12px var(--space);
}

nav, .ship {
  display: flex;
  align-items: center;
  background: rgb(11 13 24 / 0.85);
  border: 1px solid var(--border);
  border-radius: var(--radius);
  pointer-events: auto;
}

nav { gap: 0; padding: 0 4px; }
nav button { padding: 6px 9px; color: var(--muted-foreground); font-size: 0.8rem; }
nav button:hover:enabled { color: var(--foreground); }
nav button[aria-current]:enabled { color: var(--gold); }

.ship {
  position: absolute;
  bottom: 10px;
  left: 20px;
  gap: 8px;
  padding: 4px 12px 4px 4px;
  line-height: 1.3;
}

.ship .icon { color: var(--gold); }
.ship small { color: var(--muted-foreground); }

@media (max-width: 720px) {
  header { top: 10px; left: 10px; }
  h1 { font-size: 1.15rem; }
  .ship { left: 10px; font-size: 0.8rem; }
}
