/* It hangs from the top, so that the field stays put as the list grows. */
.finder { margin-top: 3dvh; max-height: 94dvh; }
.alert { margin: 0; }

/* Where there's room, the buttons stay in view while a long list scrolls behind them. */
@media (min-height: 500px) {
  .finder { padding-bottom: 0; scroll-padding-bottom: 5rem; }
  footer { position: sticky; bottom: 0; padding-bottom: 20px; background: var(--popover); }
}

.worlds, ul { display: grid; grid-template-columns: minmax(0, 1fr); gap: 3px; }
ul, li, .worlds p { margin: 0; padding: 0; }

.tile { --portrait-size: 42px; padding: 7px 10px; background: var(--muted); cursor: pointer; }
.tile:hover, .tile[aria-selected="true"] { border-color: var(--gold); }
.tile[aria-selected="true"] { background: var(--accent); }
.tile strong { flex: 1; font-weight: 500; overflow-wrap: anywhere; }
.tile small { flex: none; color: var(--muted-foreground); }
