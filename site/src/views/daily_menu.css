.menu { display: flex; flex-wrap: wrap; gap: 1rem 1.75rem; align-items: end }
.need { width: 11rem }
.meal { display: grid; gap: 0.45rem; justify-items: start; font-weight: 500 }
.total { display: grid; margin-left: auto; text-align: right }
.total b { font: 600 1.6rem var(--font-heading) }
