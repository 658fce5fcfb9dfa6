/* It's a paper label, so it stays light in dark mode. */
.mailing-label {
  display: flex;
  flex: 1;
  flex-direction: column;
  padding: 0.65rem 0.85rem;
  border: 5px solid;
  border-image: repeating-linear-gradient(135deg, #c5483a 0 9px, #fffdf6 0 18px, #33608f 0 27px, #fffdf6 0 36px) 5;
  font: 0.8rem/1.45 ui-monospace, "Liberation Mono", monospace;
  color: #2b2620;
  background: #fffdf6;
  overflow-wrap: anywhere;
  print-color-adjust: exact;
}

.mailing-label strong { margin-bottom: 0.2rem; font: 600 1.5em var(--font-heading) }
.mailing-label small { margin-top: auto; padding-top: 0.4rem; font-size: 0.92em; color: #6b5f50 }
.address { white-space: pre-line }
