/*
 * The page's three layouts, and the only queries that choose among them.
 *
 * Wide:     the shelf, the board and the panel are side by side.
 * Small:    they're in one column.
 * Sideways: a small window whose board stays at the left, while that column scrolls beside it.
 *
 * The views' own sheets come after this one, so each selector here names an ancestor to outrank
 * them. The toolbar and the caption also adapt to the width of #easel, in their own sheets.
 */

/* Wide, unless a query below says otherwise. */

main {
  /* The board is as large as it can be while it and its tools fit in the window. */
  --board-size: clamp(20rem, 100dvh - 10.5rem, 52rem);

  /* Where "Color it in" or "Play it" goes under the board, what's beside it leaves this much free. */
  --finish-width: 8.5rem;

  display: grid;
  grid-template-columns: minmax(4.75rem, max-content) minmax(0, var(--board-size)) minmax(19rem, 24rem);
  justify-content: center;
  align-items: start;
  gap: 0.75rem 1.25rem;
  padding: 0.75rem 1rem;
}

#easel { container-type: inline-size; position: relative; display: grid; gap: 0.6rem }

/* The shelf and the panel are just as tall as the board, and a long list scrolls inside. */
main > nav, main > aside { align-self: stretch }
main > nav.long, main > aside { contain: size }

main > nav {
  --thumbnail: min(4rem, (var(--board-size) + 4rem) / 8 - 1.75rem);
  display: flex;
  flex-direction: column;
  justify-content: space-between;
}

/* With drawn pictures the shelf scrolls, and has a second column if the board can spare it. */
main > nav.long {
  display: grid;
  grid-template-columns: repeat(auto-fit, minmax(4.5rem, 1fr));
  grid-auto-rows: max-content;
  align-content: start;
  position: relative;
  width: 5.5rem;
  overflow-y: auto;
}

@media (width >= 76rem) {
  main > nav.long { width: 10.5rem }
}

/* Small. */
@media (width < 56rem), (width < 62rem) and (height < 30rem) {
  main {
    /* What's left after the header, the tools, the caption and the number. */
    --board-size: max(12rem, 100svh - 11.25rem);
    --row-gap: 0.25rem;
    --number-height: 2.75rem;
    grid-template-columns: minmax(0, 40rem);
    row-gap: var(--row-gap);
    padding: 0.25rem 0.5rem 0.5rem;
  }

  main > header h1 { font-size: 1.25rem }
  #easel { gap: 0.5rem }
  #easel .frame { justify-self: center; width: min(100%, var(--board-size)) }

  /* The shelf and the panel are as tall as they need to be, and the shelf comes last. */
  main > nav.long, main > aside { contain: none }
  main > nav.long { position: static; width: auto; overflow-y: visible }
  main > nav { --thumbnail: 4rem; order: 1; display: grid; grid-template-columns: repeat(auto-fit, minmax(4.5rem, 1fr)) }
  main .rooms { max-height: 13.5rem }

  /* A pour's number leaves its card, for a space that's kept just under the board. */
  #easel.game { padding-bottom: var(--number-height) }
  #easel.game + aside { position: relative; margin-bottom: 0.5rem }
  main .readout { min-height: 0 }
  main .area strong { flex: none; font-size: 2.25rem }

  main .area {
    position: absolute;
    inset: auto var(--finish-width) calc(100% + var(--row-gap)) 0;
    display: flex;
    align-items: center;
    height: var(--number-height);
    line-height: 1.1;

    /* Scrolling back to the number brings the tools too. */
    scroll-margin-top: 8rem;
  }

  /* Above the number there's just one line, so what's pointed at takes the place of the tip. */
  #easel.game .caption { min-height: 0; padding-inline-end: 0 }
  #easel.game .caption :has(+ output:not(:empty)) { display: none }

  /* On the narrowest phones, the header shrinks to stay on one line. */
  @media (width < 28rem) {
    main > header { gap: 0.25rem }
    main > header img { width: 1.75rem; padding: 0.125rem }
    main > header button { padding-inline: 0.5rem }
    main > header h1 { font-size: min(1.25rem, 4.5vw) }
  }

  /* Sideways. */
  @media (width >= 30rem) and (aspect-ratio > 5/4) {
    main {
      --board-size: min(100svh - 0.75rem, 100vw - 19rem);
      grid-template-columns: minmax(0, 1fr);
      padding-left: calc(var(--board-size) + 0.75rem);
    }

    main > header { gap: 0; min-width: 0 }
    main > header :is(img, .wide-only) { display: none }
    main > header button { padding-inline: 0.6rem }
    main > header h1 { overflow: hidden; font-size: 1rem; text-overflow: ellipsis }

    /*
     * In older browsers, what's fixed inside a container scrolls with it. With no container to
     * measure, the toolbar and the caption keep their narrowest form.
     */
    #easel { container-type: normal }
    #easel .frame { position: fixed; inset: 0.25rem auto auto 0.25rem }
    #easel .tools button { font-size: 0.9rem }
  }
}
