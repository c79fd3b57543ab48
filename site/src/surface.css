.frame {
  position: relative;
  overflow: hidden;
  border: 3px solid var(--ink);
  border-radius: 6px;
  background: var(--paper);
  box-shadow: 0 6px 0 rgb(38 34 61 / 0.14);
}

.frame:has(:focus-visible) { outline: 3px solid var(--primary-text); outline-offset: 2px }

canvas { display: block; width: 100%; aspect-ratio: 1; cursor: crosshair; touch-action: none; user-select: none }

.caption {
  display: flex;
  justify-content: space-between;
  gap: 1rem;
  margin: 0;
  color: var(--muted-foreground);
  font-size: 0.85rem;
}

.caption :global(output) { white-space: nowrap; font-variant-numeric: tabular-nums }

@container (width < 31rem) {
  .caption { display: grid; align-content: center; gap: 0; min-height: 2.75rem; padding-inline-end: 8.5rem; line-height: 1.2 }
  .caption :global(output) { white-space: normal; overflow-wrap: anywhere }
}

@media (30rem <= width < 56rem) and (aspect-ratio > 5/4), (56rem <= width < 62rem) and (height < 30rem) {
  .frame { position: fixed; inset: 0.25rem auto auto 0.25rem }
  .caption { display: grid; align-content: center; gap: 0; min-height: 2.75rem; padding-inline-end: 8.5rem; line-height: 1.2 }
  .caption :global(output) { white-space: normal; overflow-wrap: anywhere }
}

@media (width < 56rem), (width < 62rem) and (height < 30rem) {
  .frame { justify-self: center; width: min(100%, var(--board-size)) }

  /* Above the number there's just one line, so what's pointed at takes the place of the tip. */
  :global(#easel.game) .caption { min-height: 0; padding-inline-end: 0 }
  :global(#easel.game) .caption :global(:has(+ output:not(:empty))) { display: none }
}
