.notice {
  display: flex;
  gap: 0.6rem;
  align-items: center;
  padding: 0.55rem 0.8rem;
  border-left: 3px solid var(--tone);
  border-radius: 4px 8px 8px 4px;
  font-size: 0.9rem;
  color: var(--foreground);
  background: var(--tint);
  text-decoration: none;
}

.notice[data-tone="problem"] { --tone: var(--destructive); --tint: var(--destructive-soft) }
.notice[data-tone="warning"] { --tone: var(--warning); --tint: var(--warning-soft) }
.notice[data-tone="note"] { --tone: var(--muted-foreground); --tint: var(--secondary) }
.notice > :global(svg) { flex: none; color: var(--tone) }
.notice p { flex: 1; min-width: 0; margin: 0; overflow-wrap: anywhere }
.notice button { flex: none }
a.notice:hover p { text-decoration: underline }

.attention { --gap: 0.5rem }
.all-clear { display: flex; gap: 0.6rem; color: var(--success) }
.all-clear :global(svg) { flex: none; margin-top: 0.2rem }

.put-away { border: 0; font-size: 0.9rem }
.put-away ul { margin: 0; padding: 0; list-style: none }
.put-away li { display: flex; gap: 0.6rem; align-items: start; margin: 0; padding-top: 0.6rem }
.put-away p { flex: 1; min-width: 0; margin: 0; overflow-wrap: anywhere }
.put-away button { flex: none }

@media (max-width: 40rem) {
  .notice { flex-wrap: wrap }
  .notice p { flex-basis: 80% }
}
