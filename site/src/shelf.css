nav { display: flex; gap: 0.25rem }

button {
  display: grid;
  flex: none;
  justify-items: center;
  align-content: start;
  gap: 0.25rem;
  padding: 0.3rem 0.3rem 0.15rem;
  border-radius: 8px;
  font-size: 0.8rem;
  line-height: 1;
}

button:hover, [aria-current] { background: var(--card) }
[aria-current] canvas { outline: 2px solid var(--primary-text); outline-offset: 1px }

canvas {
  width: var(--thumbnail, 3.25rem);
  border: 1px solid var(--ink);
  border-radius: 3px;
}

small { padding-block: 0.05rem; color: var(--muted-foreground); font-size: 0.7rem; line-height: 1 }

@media (width >= 62rem), (width >= 56rem) and (height >= 30rem) {
  nav {
    --thumbnail: min(4rem, (var(--board-size) + 4rem) / 8 - 1.75rem);
    flex-direction: column;
    justify-content: space-between;
    align-self: stretch;
  }

  /* With drawn pictures the shelf scrolls, and has a second column if the board can spare it. */
  nav.long {
    display: grid;
    grid-template-columns: repeat(auto-fit, minmax(4.5rem, 1fr));
    grid-auto-rows: max-content;
    align-content: start;
    position: relative;
    contain: size;
    width: 5.5rem;
    overflow-y: auto;
  }
}

@media (width >= 76rem) {
  nav.long { width: 10.5rem }
}

@media (width < 56rem), (width < 62rem) and (height < 30rem) {
  nav { order: 1; display: grid; grid-template-columns: repeat(auto-fit, minmax(4.5rem, 1fr)) }
  canvas { --thumbnail: 4rem }
}
