.cost-bar {
  display: grid;
  grid-template-columns: 1fr auto;
  gap: 0.25rem 1rem;
  margin: 0;
  font-variant-numeric: tabular-nums;
}

i {
  grid-column: 1 / -1;
  min-width: 3px;
  height: 0.55rem;
  border-radius: 3px;
  background: var(--overspent-fill);
}
.best i { background: var(--cheapest) }
