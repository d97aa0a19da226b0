@import "stet/look";

@palette { color: #0f766e; gray: warm }

:root {
  --radius: 10px;
  --font-heading: "Iowan Old Style", Charter, Georgia, "Liberation Serif", serif;

  /* Each color means one thing, wherever it's drawn. */
  --cheapest: light-dark(#0f766e, #45c4b4);
  --overspent: light-dark(#c2410c, #fb9a63);
  --overspent-fill: light-dark(#f9c9a8, #7a3c1b);
  --quiet-fill: color-mix(in srgb, var(--foreground) 7%, transparent);
}

h1 { font-size: 2rem }
h2 { font-size: 1.3rem }
h3, .stats dd { font-family: var(--font-sans) }

.overspent { color: var(--overspent) }
.saving { color: var(--cheapest) }
