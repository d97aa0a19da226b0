.stats > div { container-type: inline-size }
.stats dd:first-of-type { font-size: min(1.9rem, 170cqi / var(--characters)) }
