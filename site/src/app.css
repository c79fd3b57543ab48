main {
  display: grid;
  grid-template-columns: minmax(4.75rem, max-content) minmax(0, var(--board-size)) minmax(19rem, 24rem);
  justify-content: center;
  align-items: start;
  gap: 0.75rem 1.25rem;
  padding: 0.75rem 1rem;
}

header {
  grid-column: 1 / -1;
  display: flex;
  align-items: center;
  gap: 0.75rem;
}

header img { width: 2.25rem; padding: 0.25rem; border-radius: 6px; background: var(--paper) }
h1 { flex: 1; margin: 0; font-size: 1.5rem; font-weight: 800; white-space: nowrap }

#easel { container-type: inline-size; position: relative; display: grid; gap: 0.6rem }

/* A small window has one column. The other sheets use this query too, and the one for sideways. */
@media (width < 56rem), (width < 62rem) and (height < 30rem) {
  main {
    /* What's left after the header, the tools, the caption and the number. */
    --board-size: max(12rem, 100svh - 11.25rem);
    --row-gap: 0.25rem;
    --number-height: 2.75rem;
    grid-template-columns: minmax(0, 40rem);
    row-gap: var(--row-gap);
    padding: 0.25rem 0.5rem 0.5rem;
  }

  h1 { font-size: 1.25rem }
  #easel { gap: 0.5rem }

  /* The panel puts a pour's number here. */
  #easel.game { padding-bottom: var(--number-height) }
}

/* Sideways, the board stays at the left, and that column scrolls beside it. */
@media (30rem <= width < 56rem) and (aspect-ratio > 5/4), (56rem <= width < 62rem) and (height < 30rem) {
  main {
    --board-size: min(100svh - 0.75rem, 100vw - 19rem);
    grid-template-columns: minmax(0, 1fr);
    padding-left: calc(var(--board-size) + 0.75rem);
  }

  header { gap: 0; min-width: 0 }
  header img, header .wide-only { display: none }
  header button { padding-inline: 0.6rem }
  h1 { overflow: hidden; font-size: 1rem; text-overflow: ellipsis }

  /* In older browsers, what's fixed inside a container scrolls with it. */
  #easel { container-type: normal }
}

@media (width < 28rem) {
  header { gap: 0.25rem }
  header img { width: 1.75rem; padding: 0.125rem }
  header button { padding-inline: 0.5rem }
  h1 { font-size: min(1.25rem, 4.5vw) }
}
