.panorama { position: relative; height: 11.5rem; margin-top: -1.25rem }
.panorama > svg { position: absolute; inset: 0; width: 100%; height: calc(100% + 1px) }
.far { fill: #2c4b42; opacity: 0.5 }
.near { fill: url(#rock) }

/* The top is that of skyline.valley. A pin lies over the hiker's marker, so that it gets its clicks. */
.pin { position: absolute; z-index: 1; top: 74%; display: grid; justify-items: center; gap: 0.2rem; translate: -50% -0.5rem; color: #e6ecdd; text-decoration: none }
.pin b { width: 1rem; height: 1rem; border: 2px solid #142823; border-radius: 50%; font-size: 0.8rem; line-height: 0.85rem; text-align: center; background: #f7f1e1; box-sizing: border-box }
.pin span { max-width: 5.2rem; font-size: 0.72rem; line-height: 1.15; text-align: center; display: -webkit-box; -webkit-box-orient: vertical; -webkit-line-clamp: 2; overflow: hidden }
.pin:hover span { text-decoration: underline }
.pin.skipped b { border-color: #8fa398; background: #142823 }
.pin.skipped span { color: #8fa398; text-decoration: line-through }
.pin.problem { z-index: 2 }
.pin.problem b { scale: 1.35; border-color: #fff; color: #fff; background: #cf3b2a }

.hiker { position: absolute; display: grid; place-items: center; width: 1.7rem; height: 1.7rem; border-radius: 50% 50% 50% 0; translate: -50% -125%; rotate: -45deg; color: #142823; background: #f0c987 }
.hiker :global(svg) { rotate: 45deg }

.rations { position: relative; height: 1.5rem; background: #142823 }
.rations span { container-type: inline-size; position: absolute; height: 100%; overflow: hidden; border-inline: 1px solid #142823; border-radius: 5px; font-size: 0.75rem; font-weight: 700; line-height: 1.5rem; text-align: center; color: #142823; background: var(--mark); box-sizing: border-box }

@container (max-width: 1.05rem) {
  .rations b { visibility: hidden }
}

@media (prefers-reduced-motion: no-preference) {
  .rations span { transition: left 200ms, width 200ms }
}

@media (max-width: 60rem) {
  .panorama { height: 6.5rem; margin-top: 0 }
  .pin span { display: none }
}
