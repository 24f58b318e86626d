@import "stet/look";

@palette { color: #e9b866 }

.dark {
  --font-heading: "Iowan Old Style", "Palatino Linotype", Palatino, Georgia, "Liberation Serif", serif;
  --radius: 10px;
  --space: #04050c;
  --background: #0b0d18;
  --card: #131626;
  --popover: #131626;
  --secondary: #262b45;
  --muted: #1c2036;
  --accent: #262b45;
  --border: #242940;
  --foreground: #e9eaf2;
  --muted-foreground: #9aa1bc;
  --gold: #e9b866;
}

body { margin: 0; background: var(--space); }

/* The map fills the window, apart from a desk at its side. */
.observatory {
  position: fixed;
  inset: 0;
  display: grid;
  grid-template: minmax(0, 1fr) / minmax(0, 1fr) min(24rem, 44vw);
}

.window { position: relative; overflow: hidden; }

.desk {
  display: flex;
  flex-direction: column;
  min-height: 0;
  background: var(--background);
  border-left: 1px solid var(--border);
}

.desk > header {
  display: flex;
  align-items: center;
  padding: 6px 12px 0 20px;
  border-bottom: 1px solid var(--border);
}

/* The tabs close up on a narrow desk. */
.desk [role="tablist"] {
  flex: 0 1 17.5rem;
  justify-content: space-between;
  gap: 4px;
  margin-inline-end: auto;
  border: 0;
  box-shadow: none;
}

.page {
  display: grid;
  flex: 1;
  grid-template-columns: minmax(0, 1fr);
  grid-auto-rows: max-content;
  gap: 16px;
  margin: 0;
  padding: 20px;
  overflow-y: auto;
  overflow-wrap: anywhere;
}

.page :is(h2, h3, p, ul, dl) { margin: 0; }
.page h2 { font: 400 1.8rem / 1.2 var(--font-heading); }
.page small { color: var(--muted-foreground); }

.page .eyebrow {
  color: var(--gold);
  font: 500 0.7rem / 1.6 var(--font-sans);
  letter-spacing: 0.07em;
  text-transform: uppercase;
}

/* A tile is a row or a cell that leads somewhere. */
.tile {
  display: flex;
  align-items: center;
  justify-content: space-between;
  gap: 12px;
  width: 100%;
  padding: 10px 12px;
  color: inherit;
  text-align: start;
  text-decoration: none;
  background: var(--card);
  border: 1px solid transparent;
  border-radius: var(--radius);
}

:is(a, button).tile:hover { border-color: var(--gold); }
.tile .portrait { flex: none; width: var(--portrait-size, 60px); height: auto; margin: -8px -5px; }
.tiles { display: grid; gap: 6px; padding: 0; list-style: none; }
.lines { display: grid; flex: 1; min-width: 0; }
.lines strong { font-weight: 500; }

/* The number that a row's circle has on the map. */
.numeral {
  flex: none;
  width: 1.25rem;
  color: var(--space);
  font: bold 0.75rem / 1.25rem var(--font-sans);
  text-align: center;
  background: var(--gold);
  border-radius: 50%;
}

/* What a form says about words that haven't been saved. */
.draft { color: var(--muted-foreground); font-size: 0.85rem; }
.draft button { margin: 4px 6px 4px 0; }

.title { display: flex; align-items: start; }
.title hgroup { flex: 1; min-width: 0; }

.facts { display: grid; grid-template-columns: repeat(3, 1fr); gap: 10px 8px; }
.facts > div { display: block; }
.facts dt { color: var(--muted-foreground); font-size: 0.75rem; }
.facts dd { margin: 0; }

@media (max-width: 720px) and (orientation: portrait) {
  .observatory { grid-template: minmax(0, 1fr) 45% / minmax(0, 1fr); }
  .desk { border-left: 0; border-top: 1px solid var(--border); }
  .page { gap: 12px; padding: 14px; }
  .page h2 { font-size: 1.45rem; }
}
