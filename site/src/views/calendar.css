.months { display: grid; gap: 2rem; print-color-adjust: exact }
.month { break-inside: avoid }
.grid { display: grid; grid-template-columns: repeat(7, minmax(0, 1fr)); gap: 3px; margin: 0; padding: 0; list-style: none }
.weekdays { margin: 0.5rem 0 0.25rem; font-size: 0.75rem; color: var(--muted-foreground) }
.weekdays span { padding-left: 0.45rem }
[data-first="tuesday"] > :first-child { grid-column-start: 2 }
[data-first="wednesday"] > :first-child { grid-column-start: 3 }
[data-first="thursday"] > :first-child { grid-column-start: 4 }
[data-first="friday"] > :first-child { grid-column-start: 5 }
[data-first="saturday"] > :first-child { grid-column-start: 6 }
[data-first="sunday"] > :first-child { grid-column-start: 7 }

.grid li { display: flex; flex-direction: column; gap: 0.15rem; margin: 0; padding: 0.3rem 0.45rem; border-radius: 6px; font-size: 0.8rem; line-height: 1.25; color: var(--muted-foreground); box-shadow: inset 0 0 0 1px var(--border) }
.grid li[data-kind] { min-height: 4.6rem; color: var(--foreground); background: var(--tint); box-shadow: none }

/* A bar marks the day on which a new box or purchase is opened. */
.grid li:has(.first) { box-shadow: inset 4px 0 var(--mark); padding-left: 0.65rem }
.grid li[aria-current] { outline: 2px solid var(--foreground); outline-offset: -1px }

.source { order: 1; margin-top: auto; overflow: hidden; font-size: 0.72rem; color: var(--tone); text-overflow: ellipsis; white-space: nowrap }
.source.first { font-weight: 700 }
.event, .post { display: flex; gap: 0.25rem; align-items: center; overflow-wrap: anywhere }
.event :global(svg), .post :global(svg) { flex: none; width: 0.9rem; height: 0.9rem }
.closed { color: var(--destructive) }
.post { align-self: start; padding: 0.1rem 0.4rem; border-radius: 5px; color: var(--background); background: var(--foreground); text-decoration: none }

/* A phone has room for the names, but only just. */
@media (max-width: 40rem) {
  .grid { gap: 2px }
  .grid li, .grid li:has(.first) { padding: 0.2rem 0.15rem 0.2rem 0.3rem }
  .grid li[data-kind] { min-height: 3.6rem }
  .event, .post { flex-direction: column; gap: 0; align-items: start; font-size: 0.6rem }
  .post { padding: 0.2rem }
  .post span, .source:not(.first) { position: absolute; clip-path: inset(50%); width: 1px; overflow: hidden }
  .source { font-size: 0.6rem; white-space: normal }
}
