.frame {
  position: relative;
  overflow: hidden;
  border: 3px solid var(--ink);
  border-radius: 6px;
  background: var(--paper);
  box-shadow: 0 6px 0 rgb(38 34 61 / 0.14);
}

.frame:has(:focus-visible) { outline: 3px solid var(--primary-text); outline-offset: 2px }

canvas { display: block; width: 100%; aspect-ratio: 1; cursor: crosshair; touch-action: none; user-select: none }

/* A spill runs down over the whole board, so that it shows nothing about where the leak is. */
.spill {
  position: absolute;
  inset: -2rem 0;
  display: grid;
  place-items: center;
  background: var(--lead);
  color: white;
  font-size: 2.25rem;
  mask:
    repeating-linear-gradient(90deg, black 0 5%, transparent 0 7.5%, black 0 10%, transparent 0 17.5%),
    linear-gradient(transparent 2rem, black 0 calc(100% - 2rem), transparent 0);
}

@media (prefers-reduced-motion: no-preference) {
  .spill { animation: run-down 1.4s both }
}

@keyframes run-down {
  from { translate: 0 -100% }
  30%, 70% { translate: 0 0 }
  to { translate: 0 100% }
}

.caption {
  display: flex;
  justify-content: space-between;
  gap: 1rem;
  margin: 0;
  color: var(--muted-foreground);
  font-size: 0.85rem;
}

output { white-space: nowrap; font-variant-numeric: tabular-nums }

@container (width < 31rem) {
  .caption { align-items: center; min-height: 2.75rem; padding-inline-end: 8.5rem; line-height: 1.2 }
  output { position: absolute; clip-path: inset(50%) }
}
