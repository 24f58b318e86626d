.wonder {
  padding: 10px 12px;
  background: rgb(233 184 102 / 0.1);
  border-radius: var(--radius);
}

.wonder strong { color: var(--gold); }

.granted { display: flex; flex-wrap: wrap; gap: 6px; padding: 4px 0 0; list-style: none; }
.granted li { margin: 0; padding: 4px 10px; background: var(--card); border-radius: var(--radius); }

.shares {
  display: grid;
  grid-template-columns: 3rem 1fr;
  gap: 4px 8px;
}

.shares dd {
  display: grid;
  grid-template-columns: 1fr 2.8rem;
  align-items: center;
  margin: 0;
  text-align: end;
  font-variant-numeric: tabular-nums;
}

.track, .track span { display: block; height: 6px; border-radius: 3px; }
.track { background: var(--border); }
