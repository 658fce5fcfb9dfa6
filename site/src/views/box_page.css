.slip { display: grid; grid-template-columns: minmax(0, 1fr) 21rem; gap: 1.5rem; align-items: start }
.slip :global(.mailing-label) { font-size: 1rem }

dl { display: grid; gap: 0.35rem; margin: 0 }
dl div { display: flex; justify-content: space-between }
dt { color: var(--muted-foreground) }
dd { margin: 0; font-weight: 600 }

.calories { --gap: 0.5rem; --tone: var(--success) }
.calories.short { --tone: var(--destructive) }
.calories b { font: 600 1.8rem var(--font-heading) }
.calories small { color: var(--tone) }

/* The notch marks the calories that are needed. */
.gauge { position: relative; height: 0.6rem; border-radius: 1rem; background: var(--accent); print-color-adjust: exact }
.gauge span { display: block; height: 100%; border-radius: inherit; background: var(--tone); transition: width 150ms }
.gauge::after { content: ""; position: absolute; inset: -0.25rem auto -0.25rem 80%; border-left: 2px solid var(--foreground) }

@media screen and (max-width: 48rem) {
  .slip { grid-template-columns: minmax(0, 1fr) }
}

@media print {
  .slip { grid-template-columns: minmax(0, 1fr) 18rem }
}
