.frame {
  position: relative;
  overflow: hidden;
  border: 3px solid var(--ink);
  border-radius: 6px;
  background: var(--paper);
  box-shadow: 0 6px 0 rgb(38 34 61 / 0.14);
}

canvas { display: block; width: 100%; aspect-ratio: 1; cursor: crosshair; touch-action: none; user-select: none }
