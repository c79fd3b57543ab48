.frame {
  position: relative;
  overflow: hidden;
  border: 3px solid var(--ink);
  border-radius: 6px;
  background: var(--paper);
  box-shadow: 0 6px 0 rgb(38 34 61 / 0.14);
}

.frame:has(:focus-visible) { outline: 3px solid var(--primary-text); outline-offset: 2px }

canvas { display: block; width: 100%; aspect-ratio: 1; cursor: crosshair; touch-action: none; user-select: none }

/* A narrow caption has two lines, and shares them with the toolbar's last button. */
.caption {
  display: grid;
  justify-content: space-between;
  align-content: center;
  min-height: 2.75rem;
  margin: 0;
  padding-inline-end: var(--finish-width);
  color: var(--muted-foreground);
  font-size: 0.85rem;
  line-height: 1.2;
}

.caption :global(output) { overflow-wrap: anywhere; font-variant-numeric: tabular-nums }

/* At this width, toolbar.css takes that button back. */
@container (width >= 31rem) {
  .caption { display: flex; gap: 1rem; min-height: auto; padding-inline-end: 0; line-height: inherit }
  .caption :global(output) { white-space: nowrap; overflow-wrap: normal }
}
