@import "stet/look";

@palette { color: #0f766e; gray: warm }

:root {
  --radius: 10px;
  --font-heading: "Iowan Old Style", Charter, Georgia, "Liberation Serif", serif;

  /* Each color means one thing, wherever it's drawn. */
  --cheapest: light-dark(#0f766e, #45c4b4);
  --cheapest-fill: light-dark(#d5ebe6, #17403b);
  --overspent: light-dark(#c2410c, #fb9a63);
  --overspent-fill: light-dark(#f9c9a8, #7a3c1b);
  --quiet-fill: color-mix(in srgb, var(--foreground) 7%, transparent);
}

h1 { font-size: 2rem }
h2 { font-size: 1.3rem }
h3, .stats dd { font-family: var(--font-sans) }

.overspent { color: var(--overspent) }
.saving { color: var(--cheapest) }

.who {
  display: inline-flex;
  align-items: center;
  gap: 0.6rem;
  color: inherit;
  font-weight: 600;
  text-decoration: none;
  overflow-wrap: anywhere;
}
.who:hover { color: var(--primary-text) }

.legend { display: flex; flex-wrap: wrap; gap: 0.25rem 1.25rem; font-size: 0.85rem }
.legend > span { display: inline-flex; align-items: center; gap: 0.4rem }

.cost-bars { display: grid; gap: 0.75rem; padding: 0; list-style: none }

.alert { max-width: none }

@media (min-width: 70rem) {
  .two-to-one { display: grid; grid-template-columns: minmax(0, 2fr) minmax(20rem, 1fr) }
}

.pair { display: grid; grid-template-columns: repeat(2, minmax(0, 1fr)); gap: 1rem }
.pair > label { margin: 0; align-content: start }
.trio { grid-template-columns: repeat(auto-fit, minmax(7rem, 1fr)) }
