.frame {
  position: relative;
  overflow: hidden;
  border: 3px solid var(--ink);
  border-radius: 6px;
  background: var(--paper);
  box-shadow: 0 6px 0 rgb(38 34 61 / 0.14);
}

canvas { display: block; width: 100%; aspect-ratio: 1; cursor: crosshair; touch-action: none; user-select: none }

.caption {
  display: flex;
  justify-content: space-between;
  gap: 1rem;
  margin: 0;
  color: var(--muted-foreground);
  font-size: 0.85rem;
}

output { white-space: nowrap; font-variant-numeric: tabular-nums }

@media (width < 36rem) {
  output { position: absolute; clip-path: inset(50%) }
}
