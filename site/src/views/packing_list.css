.packing { --gap: 0.25rem }
h3 { margin-top: 0.9rem; font: 600 0.75rem var(--font-sans); letter-spacing: 0.09em; text-transform: uppercase; color: var(--primary-text) }
h3 small { font-size: inherit; color: var(--muted-foreground) }
ul { margin: 0; padding: 0; list-style: none }
li { display: flex; gap: 1rem; align-items: center; min-height: 2.5rem; margin: 0; border-bottom: 1px dotted var(--input) }
li small { color: var(--muted-foreground); white-space: nowrap }
li > .count { min-width: 2.5rem; text-align: right }
.name { flex: 1; min-width: 0; overflow-wrap: anywhere }
.none .name { color: var(--muted-foreground) }

/* On paper, each line has a square for the helper to tick. */
@media print {
  li { min-height: 2rem }
  li::before { content: ""; width: 0.9rem; height: 0.9rem; border: 1px solid }
  .none { display: none }
}
