.chart { margin: 0 }

/* The columns are fixed, so that the plot stays put as the figures change under the pointer. */
figcaption {
  display: grid;
  grid-template-columns: repeat(auto-fill, minmax(8rem, 1fr));
  gap: 0.25rem 0.5rem;
  font-size: 0.85rem;
  font-variant-numeric: tabular-nums;
  color: var(--muted-foreground);
}
figcaption b { display: block; color: var(--foreground) }

.key::before {
  content: "";
  display: inline-block;
  width: 0.9rem;
  height: 3px;
  margin-right: 0.35rem;
  border-radius: 2px;
  vertical-align: middle;
}
.key.bought::before { background: var(--overspent) }
.key.cheapest::before { background: var(--cheapest) }
.key.overspent-fill::before { height: 0.7rem; background: var(--overspent-fill) }
.key.owed::before { height: 0.7rem; box-shadow: inset 0 0 0 1px var(--muted-foreground) }

.plot {
  position: relative;
  height: 16rem;
  margin: 1.5rem 0.25rem 2rem 4rem;
  font-size: 0.75rem;
  color: var(--muted-foreground);
  white-space: nowrap;
}
.plot > * { position: absolute }

svg { inset: 0; width: 100%; height: 100%; overflow: visible }
polygon.needed { fill: var(--cheapest); opacity: 0.1 }
polygon.overspent-fill { fill: var(--overspent-fill); opacity: 0.75 }
polyline { fill: none; stroke-width: 2.5; stroke-linejoin: round; vector-effect: non-scaling-stroke }
polyline.bought { stroke: var(--overspent) }
polyline.cheapest { stroke: var(--cheapest) }

.level { inset-inline: 0; border-top: 1px solid var(--border) }
.level span { position: absolute; right: calc(100% + 0.5rem); translate: 0 -50% }
.month { top: calc(100% + 0.4rem); translate: -50% }
.month.last { right: 0; translate: none }
.slice { inset-block: 0 }
.slice.pointed { border-right: 1px dashed var(--foreground) }

/* The slider is there for the keyboard. It's unseen, and leaves the pointer to the slices. */
.plot input { inset: 0; width: 100%; height: 100%; margin: 0; opacity: 0; pointer-events: none }
.plot:has(:focus-visible) { outline: 3px solid var(--ring); outline-offset: 2px }
