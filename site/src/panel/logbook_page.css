/* Capitals matter in a seed. */
.seed { text-transform: none; }

.gallery ul, .wonders {
  display: grid;
  grid-template-columns: repeat(2, minmax(0, 1fr));
  gap: 6px;
  padding: 0;
  list-style: none;
}

.gallery ul { padding-bottom: 6px; }
.gallery li { position: relative; margin: 0; }
.corner { position: absolute; top: 0; right: 0; }

.tile {
  --portrait-size: 130px;
  flex-direction: column;
  justify-content: start;
  gap: 0;
  height: 100%;
  text-align: center;
}

.tile strong { margin-top: 4px; font: 400 1.15rem / 1.3 var(--font-heading); }

.wonders li { display: flex; gap: 6px; margin: 0; color: var(--muted-foreground); }
.wonders .found { color: var(--gold); }
