@import "stet/look";

@palette { color: #2f6b4f; gray: warm }

:root {
  --font-heading: "Iowan Old Style", "Palatino Linotype", Palatino, Georgia, serif;
  --radius: 10px;
  --paper: light-dark(#f7f3ea, #171613);
}

body, .shell { background: var(--paper) }
h1, h2, h3, .brand { font-family: var(--font-heading); letter-spacing: -0.01em }
h1 { font-size: 2rem }
h2 { font-size: 1.3rem }
.brand { font-size: 1.2rem }
main.flow { max-width: 76rem }

/* Food has the same color on every screen, by where it comes from. */
[data-kind="unsent_box"] { --tone: light-dark(#8a5a1c, #e5b56e); --tint: light-dark(#f6e7cb, #3b2e18); --mark: #dda85a; --cardboard: light-dark(#e2c290, #58432a) }
[data-kind="mailed_box"] { --tone: light-dark(#25603f, #8fd3a8); --tint: light-dark(#dcecdc, #1d3527); --mark: #6dbb8a; --cardboard: light-dark(#c3d6b8, #2c4433) }
[data-kind="purchase"] { --tone: light-dark(#2a5c86, #94c3ea); --tint: light-dark(#dceaf4, #1c2f40); --mark: #7cb3de }
[data-kind="recorded"] { --tone: light-dark(#4a545e, #c3ccd4); --tint: light-dark(#e3e6e9, #2b3035); --mark: #a9b4be; --cardboard: light-dark(#c9cfd4, #3c434a) }
[data-kind="top_up"] { --tone: light-dark(#6b4294, #cbaaf0); --tint: light-dark(#ebe1f5, #31253f); --mark: #b896e0 }
[data-kind="recorded_top_up"] { --tone: light-dark(#175f63, #8ad4d6); --tint: light-dark(#d5ecea, #173536); --mark: #5fbfc0 }
[data-kind="missed"] { --tone: var(--destructive); --tint: var(--destructive-soft); --mark: #e5796b; --cardboard: light-dark(#eab9ab, #5c2e27) }

.eyebrow { font-size: 0.75rem; font-weight: 600; letter-spacing: 0.09em; text-transform: uppercase }

.tools { --gap: 0.15rem; flex-wrap: nowrap }

.stepper { display: inline-flex; align-items: center; border: 1px solid var(--border); border-radius: 999px; background: var(--card) }
.stepper button { border-radius: 999px }
.stepper output { min-width: 1.75rem; font-size: 0.875rem; font-variant-numeric: tabular-nums; text-align: center; white-space: nowrap }

.form-dialog { width: 34rem; max-width: calc(100vw - 1.5rem) }
.form-dialog footer > .end { margin-left: auto }
.fields { display: grid; grid-template-columns: repeat(auto-fit, minmax(12rem, 1fr)); gap: 0.9rem 1rem; align-items: start }
.open-days { display: flex; flex-flow: row wrap; gap: 0.3rem 0.9rem }
.field { display: grid; gap: 0.3rem }

@media print {
  body, .shell { background: none }
  .screen-only, .tools, .stepper button { display: none }
  .stepper { border: 0 }
}

.ledger { --background: var(--card); padding-block: 0.5rem }
