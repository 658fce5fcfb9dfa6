.sample { color: var(--muted-foreground); font-size: 0.9rem }
