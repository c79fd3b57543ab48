/* A spill runs down over the whole board, so that it shows nothing about where the leak is. */
.spill {
  position: absolute;
  inset: -2rem 0;
  display: grid;
  place-items: center;
  background: var(--lead);
  color: white;
  font-size: 2.25rem;
  mask:
    repeating-linear-gradient(90deg, black 0 5%, transparent 0 7.5%, black 0 10%, transparent 0 17.5%),
    linear-gradient(transparent 2rem, black 0 calc(100% - 2rem), transparent 0);
}

@media (prefers-reduced-motion: no-preference) {
  .spill { animation: run-down 1.4s both }
}

@keyframes run-down {
  from { translate: 0 -100% }
  30%, 70% { translate: 0 0 }
  to { translate: 0 100% }
}
