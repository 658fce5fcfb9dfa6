/* An empty status stays in the page, so that a screen reader hears it fill. */
.changed:not(:has(.card)) { position: absolute }
.card { --gap: 0.35rem; border-color: #dda85a }
ul { max-height: 16rem; overflow-y: auto; margin: 0; padding: 0; list-style: none; font-size: 0.875rem }
li { display: flex; gap: 0.75rem; justify-content: space-between; margin: 0; padding: 0.3rem 0; border-top: 1px solid var(--border) }
li b { flex: none; max-width: 45%; overflow-wrap: anywhere }
li > span { text-align: right }
li > span > span { display: inline-block }

@media (max-width: 60rem) {
  .changed:has(.card) { position: fixed; inset: auto 0.5rem 4.25rem; z-index: 5 }
  .card { padding: 0.5rem 0.9rem; box-shadow: 0 6px 24px #0004 }
  h2 { font-size: 1.05rem }
  ul { max-height: 6.5rem }
}
