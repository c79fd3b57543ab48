.frame {
  position: relative;
  overflow: hidden;
  border: 3px solid var(--ink);
  border-radius: 6px;
  background: var(--paper);
  box-shadow: 0 6px 0 rgb(38 34 61 / 0.14);
}

.frame:has(:focus-visible) { outline: 3px solid var(--primary-text); outline-offset: 2px }

canvas { display: block; width: 100%; aspect-ratio: 1; cursor: crosshair; touch-action: none; user-select: none }

.caption {
  display: flex;
  justify-content: space-between;
  gap: 1rem;
  margin: 0;
  color: var(--muted-foreground);
  font-size: 0.85rem;
}

.caption :global(output) { white-space: nowrap; font-variant-numeric: tabular-nums }

@container (width < 31rem) {
  .caption { align-items: center; min-height: 2.75rem; padding-inline-end: 8.5rem; line-height: 1.2 }

  /* There's no space for both, so what's pointed at takes the place of the tip. */
  .caption :global(output) { min-width: 0; white-space: normal; overflow-wrap: break-word }
  .caption :global(:has(+ output:not(:empty))) { display: none }
}
