.timeline { margin: 0; padding: 0; list-style: none }

.stop {
  --gutter: 4.25rem;
  position: relative;
  display: grid;
  grid-template-columns: var(--gutter) minmax(0, 1fr);
  gap: 2rem;
  margin: 0;
  padding-bottom: 0.9rem;
  scroll-margin-top: 5rem;
}

/* The trail runs down between the dates and the cards, with a dot at each stop. */
.stop::before, .stop::after { content: ""; position: absolute; top: 1.35rem; left: calc(var(--gutter) + 1rem); translate: -50% }
.stop::before { height: 100%; border-left: 2px dashed var(--input) }
.stop::after { width: 14px; height: 14px; border: 3px solid var(--primary-text); border-radius: 50%; background: var(--paper); box-sizing: border-box }
.finish::before { content: none }
.reached::after { background: var(--primary-text) }
.left-out::after { border-color: var(--input) }

.when { padding-top: 0.55rem; text-align: right; line-height: 1.25 }
.when small { display: block; color: var(--muted-foreground) }
.when b { font: 600 1.1rem var(--font-heading); white-space: nowrap }
.left-out .when { padding-top: 1.2rem; font-size: 0.85rem; color: var(--muted-foreground) }

.place { display: grid; gap: 0.6rem; padding: 0.85rem 1rem; border: 1px solid var(--border); border-radius: 12px; background: var(--card) }
.place > header { display: flex; flex-wrap: wrap; gap: 0.1rem 0.7rem; align-items: baseline }
.place h3 { font-size: 1.2rem; overflow-wrap: anywhere }
.place > header small { color: var(--muted-foreground) }
.left-out .place { border-style: dashed; background: none }
.left-out h3 { color: var(--muted-foreground); text-decoration: line-through }

.week { display: flex; gap: 1px; margin-left: auto; font-size: 0.7rem; font-weight: 600 }
.week span { width: 1.3rem; line-height: 1.3rem; border-radius: 50%; text-align: center }
.week .shut { color: var(--muted-foreground); font-weight: 400; background: linear-gradient(135deg, transparent 47%, currentColor 47% 53%, transparent 53%) }
.week .arrival { color: var(--primary-foreground); background: var(--primary) }
.week .arrival.shut { color: var(--destructive-foreground); background: var(--destructive-fill) }

.supply { display: flex; gap: 0.2rem 0.7rem; align-items: center; padding: 0.55rem 0.8rem; border-radius: 8px; color: var(--tone); background: var(--tint); text-decoration: none }
.supply :global(svg) { flex: none; width: 1.35rem; height: 1.35rem }
a.supply:hover b { text-decoration: underline }
.what { flex: 1; min-width: 0; color: var(--foreground); line-height: 1.3; overflow-wrap: anywhere }
.what small { display: block; color: var(--tone) }
.due { font-size: 0.875rem; font-weight: 600; text-align: right }
.spare { margin: 0; font-size: 0.875rem; color: var(--muted-foreground) }
.load { --gap: 0.2rem 0.45rem; flex-wrap: wrap; font-size: 0.9rem }
.load b { font-weight: 600 }

@media (max-width: 40rem) {
  .stop { --gutter: -0.5rem; grid-template-columns: minmax(0, 1fr); gap: 0.3rem; padding-left: 1.5rem }
  .stop::before, .stop::after { top: 0.25rem }
  .when, .left-out .when { padding: 0; text-align: left }
  .when small { display: inline }
  .week { margin-left: 0; width: 100% }
  .supply { flex-wrap: wrap }
  .due { width: 100%; padding-left: 2.05rem; text-align: left }
}
