.shopping-list { grid-column: 1 / -1; margin: 0; border: 0; border-top: 1px solid var(--border) }
summary { padding-block: 0.9rem 0; font-weight: 600 }
