.controls { --gap: 0.25rem }
.controls.end { flex-wrap: wrap; justify-content: end }
.leave { font-size: 0.875rem; font-weight: 400; color: var(--muted-foreground) }
