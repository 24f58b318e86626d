.quarters {
  display: grid;
  grid-template-columns: 1fr 1fr;
  gap: 6px;
}

.quarters button { display: grid; gap: 0; }

.count {
  font-size: 1.1rem;
  font-variant-numeric: tabular-nums;
}
