h2 { margin: 0 0.5rem; font-size: 1.15rem }
.jump { width: auto }

.person {
  display: grid;
  grid-template-columns: minmax(9rem, 1fr) minmax(0, 27rem) minmax(11rem, 1.4fr);
  align-items: center;
  gap: 0.5rem 1.25rem;
  padding-block: 0.7rem;
  border-top: 1px solid var(--border);
}
.actions { --gap: 0.25rem }
.unpaid { color: var(--overspent); border-color: currentColor }

.days { display: grid; grid-template-columns: repeat(7, 1fr); gap: 0.35rem }

.day {
  position: relative;
  display: grid;
  place-content: center;
  justify-items: center;
  gap: 0;
  height: 3.25rem;
  border: 1px dashed var(--input);
  border-radius: 8px;
  line-height: 1.25;
  transition: background-color 120ms;
}
.day small { color: inherit; font-size: 0.7rem; font-weight: 400 }
.day :global(svg) { width: 1.1rem; height: 1.1rem; stroke-width: 3 }
.day.covered { border: 1px solid transparent; background: var(--cheapest-fill) }
.day.used { border: 1px solid transparent; background: var(--overspent); color: var(--background) }
.day.used.covered { background: var(--cheapest) }
.day.today { box-shadow: 0 0 0 2px var(--background), 0 0 0 3px var(--foreground) }
.day:has(:disabled) { opacity: 0.4 }
.day:has(:enabled):hover { filter: brightness(0.94) }
.day:has(:focus-visible) { outline: 3px solid var(--ring); outline-offset: 2px }

/* The checkbox fills its tile, unseen, so that it takes the clicks and the focus. */
.day input { position: absolute; inset: 0; z-index: 1; width: 100%; height: 100%; margin: 0; opacity: 0 }
.day input:enabled { cursor: pointer }

.legend .day { width: 1rem; height: 1rem; border-radius: 4px }

/* The button for day passes goes under the tiles, so that they stay put when it appears. */
@media (max-width: 72rem) {
  .person { grid-template-columns: minmax(0, 1fr) auto }
  .days, .unpaid { grid-column: 1 / -1 }
  .days { grid-row: 2 }
  .actions { display: contents }
}
