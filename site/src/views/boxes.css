.shelf { display: grid; grid-template-columns: repeat(auto-fill, minmax(16rem, 1fr)); gap: 1.1rem; margin: 0; padding: 0; list-style: none }
.shelf li { display: grid; margin: 0 }

/* A cardboard box, with a strip of tape down its middle. */
.carton {
  display: flex;
  flex-direction: column;
  gap: 0.7rem;
  min-width: 0;
  padding: 0.85rem 1rem;
  border-radius: 6px;
  color: var(--foreground);
  background: linear-gradient(90deg, transparent 43%, #ffffff24 43% 57%, transparent 57%), var(--cardboard);
  box-shadow: inset 0 -4px #0002, 0 1px 3px #0002;
  text-decoration: none;
  transition: translate 120ms;
}

.carton:hover { translate: 0 -2px }
.stamp { display: flex; gap: 0.45rem; align-items: center }
.stamp small { margin-left: auto; color: inherit }
.load { margin-top: auto; font-size: 0.875rem }
.badge { align-self: start; height: auto; white-space: normal }
.next { --gap: 0.6rem }

@media (max-width: 60rem) {
  .next { display: none }
}
