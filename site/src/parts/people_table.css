.split-bar { display: flex; gap: 2px; min-width: 10rem; height: 0.7rem }
.split-bar i { border-radius: 3px }
.needed { background: var(--cheapest) }
.overspent-fill { background: var(--overspent-fill) }
