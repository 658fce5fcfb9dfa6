.overview {
  overflow: hidden;
  border-radius: 16px;
  color: #f7f1e1;
  background: linear-gradient(#17302b, #2f574c 32%, #9a9460 58%, #e0b070 72%, #142823 90%);
}

.overview > header {
  position: relative;
  display: flex;
  flex-wrap: wrap;
  gap: 1rem 2rem;
  justify-content: space-between;
  padding: 1.5rem 1.75rem 0.5rem;
}

.overview h1 { font-size: clamp(1.7rem, 4vw, 2.5rem); line-height: 1.15; overflow-wrap: anywhere }
.overview p, .overview dt { color: #cfdccb }
.overview .eyebrow, .overview .link { color: #f0c987 }

/* The skyline and the hiker's marker reach up into the heading, and would take its clicks. */
.overview .link { position: relative; z-index: 1 }

.figures { display: flex; gap: 2rem; align-self: center }
.figures dt { font-size: 0.8rem }
.figures dd { margin: 0; font: 600 1.45rem var(--font-heading); white-space: nowrap }

.trail { display: grid; grid-template-columns: minmax(0, 1fr) 22rem; gap: 1.75rem; align-items: start }

.trail > aside { position: sticky; top: 4.5rem; max-height: calc(100dvh - 5.5rem); overflow-y: auto }

@media (max-width: 60rem) {
  .trail { grid-template-columns: minmax(0, 1fr) }
  .trail > aside { position: static; order: -1; max-height: none }
}

@media (max-width: 40rem) {
  .overview > header { padding: 1.1rem 1rem 0.25rem }
  .figures { gap: 1.25rem }
  .figures dd { font-size: 1.15rem }
}

.pace { display: flex; flex-wrap: wrap; gap: 0.25rem 1rem; align-items: center; padding: 0.7rem 1.75rem; background: #142823 }
.pace label { font-weight: 600; color: inherit }
.pace input { flex: 1; min-width: 7rem; --primary: #f0c987; --ring: #f0c987 }
.pace output { min-width: 8rem; white-space: nowrap; color: #cfdccb }
.pace b { font: 600 1.45rem var(--font-heading); color: #f0c987 }

@media (max-width: 40rem) {
  .pace { padding-inline: 1rem }
  .pace output { min-width: 6.5rem }
}

@media print {
  .overview { print-color-adjust: exact }
}
