main {
  display: grid;
  grid-template-columns: minmax(4.75rem, max-content) minmax(0, var(--board-size)) minmax(19rem, 24rem);
  justify-content: center;
  align-items: start;
  gap: 0.75rem 1.25rem;
  padding: 0.75rem 1rem;
}

header {
  grid-column: 1 / -1;
  display: flex;
  align-items: center;
  gap: 0.75rem;
}

header img { width: 2.25rem; padding: 0.25rem; border-radius: 6px; background: var(--paper) }
h1 { flex: 1; margin: 0; font-size: 1.5rem; font-weight: 800; white-space: nowrap }

#easel { container-type: inline-size; position: relative; display: grid; gap: 0.6rem }

@media (width < 56rem) {
  main { grid-template-columns: minmax(0, 40rem); padding: 0.5rem }
  h1 { font-size: 1.25rem }
}

@media (width < 28rem) {
  header { gap: 0.25rem }
  header img { width: 1.75rem; padding: 0.125rem }
  header button { padding-inline: 0.5rem }
  h1 { font-size: min(1.25rem, 4.5vw) }
}
