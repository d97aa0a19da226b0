.coming-up { display: grid; gap: 1rem; padding: 0; list-style: none }
li { display: flex; align-items: center; gap: 0.8rem; margin: 0 }
li > div { flex: 1; min-width: 0 }
li p { margin: 0 }
li p:first-child { display: flex; justify-content: space-between; gap: 0.5rem }
b { font-weight: 600 }
.muted { font-size: 0.85rem; white-space: nowrap }
.saving { font-weight: 600; white-space: nowrap }
.warning { font-size: 0.85rem }
