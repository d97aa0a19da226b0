.shopping-list { grid-column: 1 / -1; margin: 0 }
