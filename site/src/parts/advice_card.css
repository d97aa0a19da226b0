.advice {
  display: grid;
  grid-template-columns: auto minmax(0, 3fr) minmax(0, 2fr);
  gap: 0.9rem 1.5rem;
}

.story { display: grid; align-content: start; gap: 0.35rem }
h3 { margin: 0; font-family: var(--font-heading); font-size: 1.4rem }
p { margin: 0 }
.story :global(.alert) { margin: 0.5rem 0 0 }
.habit b, .stop { font-weight: 600 }
.reasons, .noted { font-size: 0.875rem }
.noted { display: flex; gap: 0.4rem }
.noted :global(svg) { flex: none; margin-top: 0.2em }

.comparison { display: grid; align-content: center; gap: 0.75rem }
.cost-bars { margin: 0 }
.saving { font-size: 1.05rem; font-weight: 700 }

footer {
  grid-column: 1 / -1;
  display: flex;
  align-items: center;
  gap: 0.5rem;
  margin: 0;
  padding-top: 0.75rem;
  border-top: 1px solid var(--border);
  color: var(--muted-foreground);
}
footer small { flex: 1 }

@media (max-width: 60rem) {
  .advice { grid-template-columns: auto minmax(0, 1fr); column-gap: 0.9rem }
  .comparison { grid-column: 1 / -1 }
  footer { flex-wrap: wrap }
  footer small { flex-basis: 80% }
}
