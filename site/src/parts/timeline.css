.timeline {
  display: grid;
  grid-template-columns: auto minmax(0, 1fr);
  align-items: center;
  gap: 0.5rem 0.9rem;
}
.name { font-size: 0.85rem; font-weight: 600 }

.months {
  position: relative;
  grid-column: 2;
  height: 1rem;
  color: var(--muted-foreground);
  font-size: 0.75rem;
}
.months span { position: absolute }

.calendar {
  display: grid;
  grid-auto-flow: column;
  grid-template: repeat(7, auto) / repeat(52, minmax(0, 1fr));
  gap: 3px;
}
.calendar i { aspect-ratio: 1; border-radius: 22%; background: var(--quiet-fill) }
.calendar .unlogged { opacity: 0.3 }
.calendar .used { background: var(--cheapest) }
.calendar .unpaid { background: var(--overspent) }

.lane { position: relative; height: 1.75rem; border-radius: 4px; background: var(--quiet-fill) }

.pass {
  position: absolute;
  inset-block: 0;
  display: grid;
  place-content: center;
  min-width: 2px;
  border-radius: 4px;
  background: var(--overspent-fill);
  box-shadow: inset 0 0 0 1px var(--overspent);
  font-size: 0.75rem;
}
.cheapest .pass { background: var(--cheapest-fill); box-shadow: inset 0 0 0 1px var(--cheapest) }

@media (max-width: 45rem) {
  .timeline { grid-template-columns: minmax(0, 1fr); gap: 0.25rem }
  .months { grid-column: 1; font-size: 0.65rem }
  .months span:nth-child(even), .months + .name { display: none }
  .calendar { gap: 1px }
}
