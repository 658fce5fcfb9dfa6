.legend { display: flex; flex-wrap: wrap; gap: 0.3rem 1rem; margin: 0; padding: 0; list-style: none; font-size: 0.85rem }
.legend li { display: flex; gap: 0.4rem; align-items: center; margin: 0 }
.legend li::before { content: ""; width: 0.8rem; height: 0.8rem; border-radius: 3px; background: var(--mark) }
